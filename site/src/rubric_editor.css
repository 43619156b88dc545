form { max-width: none }
.quality { flex: 1; width: 100%; padding-block: .6rem }
.name { display: flex; gap: .5rem; justify-content: space-between }
.name input { font-weight: 600 }
textarea { width: 100%; font-size: .875rem }
