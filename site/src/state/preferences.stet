// The choices that are kept from one visit to the next.
import json { Json }
import storage
import ../rules/computer { Skill }

pub table Opponent | title: Str   | hint: Str        | skill: Skill? {
  apprentice       | "Apprentice" | "easy computer"  | :apprentice
  tailor           | "Tailor"     | "fair computer"  | :tailor
  master           | "Master"     | "mean computer"  | :master
  friend           | "A friend"   | "on this screen" | none
}

pub table Pace | seconds: Int {
  gentle       | 45
  steady       | 25
  brisk        | 12
}

pub data Preferences {
  opponent: Opponent = :apprentice,
  pace: Pace = :steady,
  is_muted: Bool = false,
}

Preferences is Json

live saved = storage.slot("preferences", Preferences {}, shows_notice: false)
pub live current = @saved.value

pub fn choose_opponent(opponent: Opponent) { @saved.change(it => it.opponent = opponent) }
pub fn choose_pace(pace: Pace) { @saved.change(it => it.pace = pace) }
pub fn set_muted(is_muted: Bool) { @saved.change(it => it.is_muted = is_muted) }
