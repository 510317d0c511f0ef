// How many bytes a request and a reply may have, and why a reply always fits. Each bound on a part
// of a reply is proved where that part is made.
import ./referral { max_trips }

pub const max_request_size = 1200

// It's all that a console has to read.
pub const max_reply_size = 1200

// A sender's address can be forged, so a large reply to a small request could be used to flood
// someone else. Consoles pad requests to this size, and a smaller one gets only a short error.
pub const min_request_size = 400

claim max_reply_size <= 3 * min_request_size

// A text message holds 160 characters of two bytes, or 70 of three. At least 30 of them are plain
// ASCII, which takes one.
pub const max_message_size = 2 * 160 - ": arrive Wed 9 Jan 2030 08:45.".size  // 290

// The two times that a note may have to give.
pub const max_times_size = "Leave at 23:45 on Tue. Be there before 00:00 on Thu.".size  // 52

// What a NOTE line takes besides its note.
pub const note_overhead = "NOTE 3 \n".size  // 8

// These include the line break.
pub const max_first_line_size = "STALE 123456789 3\n".size         // 18
pub const max_message_line_size = max_message_size + "\n".size     // 291
pub const max_times_line_size = note_overhead + max_times_size     // 60
pub const max_home_line_size = "HOME 3 10000-01-02T05:59\n".size   // 25
pub const searched_line_size = "SEARCHED 2030-02-13T08:00\n".size  // 26

// What's always sent for one option. An address or a phone number may be of any length, so a note
// gets one only if there's room left.
const max_option_size = max_message_line_size + max_times_line_size + max_home_line_size  // 376

claim max_first_line_size + max_trips * max_option_size <= max_reply_size  // 1,146 of 1,200
