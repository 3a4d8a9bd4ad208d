// Why the game may refuse a player's move, and what they're told.

pub table Refusal    | status: u16 | message: Literal {
  no_such_barrel     | 404         | "You have no such barrel."
  barrel_too_full    | 409         | "That barrel hasn't the room."
  crop_used_up       | 409         | "There isn't enough left of this season's crop."
  not_enough_vinegar | 409         | "That barrel won't fill so many bottles."
  rack_full          | 409         | "The rack hasn't the room. Sell some bottles first."
  listed_twice       | 400         | "The same number is listed twice."
  barrel_in_use      | 409         | "One of those barrels already has a standing order."
  no_such_order      | 404         | "There's no such order."
  not_on_rack        | 409         | "One of those bottles isn't on your rack."
  loft_full          | 409         | "The loft has no room for another barrel."
  not_enough_coins   | 409         | "You can't afford that yet."
  order_closed       | 409         | "That order has been filled, or has lapsed."
  wrong_count        | 409         | "The order is for a different number of bottles."
  too_young          | 409         | "Part of the blend is younger than the order's minimum age."
  too_little_fruit   | 409         | "The blend has too little of the fruit that was ordered."
  too_mild           | 409         | "The vinegar is milder than was ordered."
  too_sharp          | 409         | "The vinegar is sharper than was ordered."
  no_hand            | 404         | "You have no cellar hand."
  bottled_earlier    | 409         | "Only bottles that were filled this season can be poured back."
  poured_enough      | 409         | "You may pour at most 400 bottles in one season."
}
