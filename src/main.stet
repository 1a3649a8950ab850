// The command comes once the library can plan a night.

fn main() {}
