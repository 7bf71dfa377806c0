import ./elo

fn main() { Console.print("Every team starts at {elo.starting_rating}.") }
