// Runs the built broker with clients whose commands are refused, and that don't read the replies.
import ./floods { check_floods }

fn main() { check_floods("unsubscribe f") }
