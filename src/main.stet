import ./rules

fn main() {}
