// Runs the built broker with clients that subscribe and don't read the replies.
import ./floods { check_floods }

fn main() { check_floods("subscribe f y = 1") }
