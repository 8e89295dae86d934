// Runs the built broker with clients whose commands are refused, and that don't read the replies.
// It's one of three unread_ scripts, which are apart only so that each takes under a minute.
import ./helpers/floods { check_floods }

fn main() { check_floods("unsubscribe f") }
