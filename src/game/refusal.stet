// Why the game may refuse a player's move.

pub table Refusal | message: Literal {
  no_such_barrel  | "You have no such barrel."
  barrel_too_full | "That barrel hasn't the room."
  crop_used_up    | "There isn't enough left of this season's crop."
}
