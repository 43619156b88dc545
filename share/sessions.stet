// A sign-in ends after this long with no typing or clicking.
pub const idle_limit = 30m
