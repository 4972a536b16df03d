// What joins two names, in a joint name or beside guests.
import ./spelling

// These join names only as whole words, or where they touch a guest word or its bracket, since
// "&ME", "+44" and "D+" are acts.
const signs: List<Text> = ["&", "+", "/"]

// Beside guests, these words are never part of a name.
const certain: List<Text> = signs + ["and"]

// These may be, as in "Lil Nas X" and "With Confidence".
const ambiguous: List<Text> = ["with", "x", "vs", "vs.", "feat", "ft"]

// A comma needs no space, but one beside it is no part of a name.
const commas: List<Text> = [",", ", ", " ,"]

// What can stand between two acts in a joint name's `spelling.key`.
pub const in_joint_name: List<Text> = commas + (certain + ambiguous).map(word => " {word} ")

// What can stand between a guest word and the first guest. Only a slash needs no space after it,
// since the sign in "ft.&ME" or "ft.+44" is the guest's own.
pub const after_guest_word: List<Text> = signs.map(sign => "{sign} ") + ["/", " ", ":"]

pub const sign_bytes = ascii_set_where(byte => signs.any(sign => sign[0] == byte))

pub fn is_sign(word: Str) -> Bool { word.size == 1 and sign_bytes.has(word[0]) }

pub fn is_certain(word: Str) -> Bool { certain.any(joiner => word.equals_no_case_ascii(joiner)) }

pub fn is_ambiguous(word: Str) -> Bool { ambiguous.has(spelling.key(word)) }
