// The server's fixed replies. They're spelled out here, and not imported, so that they check it.

pub const welcome = "Welcome to Two Dumpling Queues! Type: join ROOM NAME, or help\n"
pub const silence_goodbye = "You've been silent for too long. Goodbye.\n"
pub const warning = "You have 20 seconds. For the full 3 minutes, type: look\n"
pub const not_a_command = "No: That isn't a command. Type: help\n"
pub const too_long = "No: That line is too long.\n"
pub const no_room = "No: You aren't in a room. Type: join ROOM NAME\n"
pub const name_taken = "No: Someone in that room has that name.\n"
pub const room_full = "No: That room is full.\n"
pub const too_many_joins = "No: Too many have come and gone in that room. Try again in a second.\n"
pub const mid_game = "No: That room is in the middle of a game.\n"
pub const no_such_bot = "No: There's no bot of that name here.\n"
pub const too_few = "No: A game needs at least 2 players. To add a bot, type: bot NAME\n"
pub const no_game = "No: There's no game yet. Type: start\n"
pub const not_your_turn = "No: It isn't your turn.\n"
pub const just_made = "No: You've just made that move. Try again in a few seconds.\n"
pub const no_text = "No: Type: say TEXT\n"
pub const unshowable = "No: That can't be shown.\n"
pub const too_much_talk = "No: That's too much talk at once. Try again in a few seconds.\n"
