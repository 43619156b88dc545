.unfinished-list div { min-width: 0 }
.unfinished-list small { overflow: hidden; text-overflow: ellipsis; white-space: nowrap }
.leftover { max-width: 46rem }
@media screen { .leftover .work-text { max-height: 40dvh; overflow-y: auto } }
