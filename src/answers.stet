// Decides which of a choice's two branches is the yes branch.

pub type Answer = yes | no

pub fn answer_in(text: Str) -> Answer? {
  match text.trim_chars(brackets).lower_ascii() {
    "yes" | "y" | "true" | "t" | "then" => :yes
    "no" | "n" | "false" | "f" | "else" => :no
    else => none
  }
}

pub fn is_answer(text: Str) -> Bool { answer_in(text) is not none }

const brackets = ascii_set("()[]")

// A side of a choice's divider.
pub type Side = left | right

// One label is enough, since the other branch is its opposite. No side is ever assumed.
pub fn yes_side(left: Answer?, right: Answer?) -> Side? {
  // Only labels that are both missing, or both the same, are refused.
  claim (result is none) == (left == right)

  // No branch runs against its label.
  claim if result == :left { left != :no and right != :yes }
  claim if result == :right { right != :no and left != :yes }

  match (left, right) {
    (some(:yes), some(:no) | none) | (none, some(:no)) => :left
    (some(:no) | none, some(:yes)) | (some(:no), none) => :right
    else => none
  }
}

test answer_in {
  "Yes"   => :yes
  "[T]"   => :yes
  "N"     => :no
  "false" => :no
  "maybe" => none
}
