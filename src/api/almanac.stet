// The preserver's welcome, which anyone may read: how to play, and her fruits and woods.
import json { Json }
import server/http { Anyone }
import server/verbs { Verbs }
import /src/game/calendar { Quarter }
import /src/game/cellar
import /src/game/orchard { Fruit }
import /src/game/wood { Note, Wood }
import ./views { Percent }

pub fn add_routes(edit router: http.Router<Text>) { router.read("GET /", show_almanac) }

const advice: List<Text> = [
  "POST /join, and my loft is yours: three barrels that I've kept for years, and an empty one.",
  "See what the village wants at GET /shop. Barrel 1 will please some of them today.",
  "Press each season's fruit into a barrel with POST /barrels/:number/fill.",
  "Bottled too many, or want to mix two barrels? POST /barrels/:number/pour tips bottles into one.",
  "Pour before the season turns. Vinegar doesn't age in glass, so older bottles stay out of my wood.",
  "You may pour at most {cellar.pouring_limit} bottles in one season, counting all your barrels together.",
  "POST /standing-orders, and I'll bottle from your oldest barrel and refill it from the next.",
  "Young vinegar moves one barrel along at each run. For old bottles, have me come seldom.",
  "POST /hand to hire a cellar hand, who presses, fills orders and goes to market for you.",
  "Mind which barrels you give him. One fresh pressing makes a whole barrel too young for an age order.",
  "Then go away. Watching a barrel never hurried it, and GET /records will say what you missed.",
]

table fruit_lore(fruit: Fruit) -> Str {
  :strawberry => "The gentlest. Splash it on soft cheese, or stir it into cold water."
  :cherry     => "Dark and round, with almond from the stones. Good with duck."
  :apple      => "The backbone of the loft. It pickles, it dresses, and it ages well."
  :quince     => "Perfumed and fierce. A little wakes up a dull blend."
}

table wood_lore(kind: Wood) -> Str {
  :oak      => "Tight and slow. It loses the least, so keep your oldest in it."
  :chestnut => "Open-grained. It flavors quickly, and loses twice what oak does."
  :acacia   => "Mild and sweet, and a little thirstier than oak."
  :juniper  => "The strongest and the leakiest. A few years in it are plenty."
}

data FruitView is Json {
  fruit: Fruit,
  ripe_in: Quarter,
  fresh_sharpness: Percent,
  peak_sharpness: Percent,
  about: Text,
}

data WoodView is Json { wood: Wood, adds: Note, about: Text }
data Almanac is Json { advice: List<Text>, fruits: List<FruitView>, woods: List<WoodView> }

fn fruit_view(quarter: Quarter) -> FruitView {
  fruit = orchard.ripe_in(quarter)
  FruitView {
    fruit,
    ripe_in: quarter,
    fresh_sharpness: Percent.units(fruit.fresh),
    peak_sharpness: Percent.units(fruit.peak),
    about: fruit_lore(fruit),
  }
}

fn show_almanac(_: Anyone) -> Almanac {
  Almanac {
    advice,
    fruits: Quarter.all.map(fruit_view),
    woods: Wood.all.map(kind => WoodView { wood: kind, adds: kind.note, about: wood_lore(kind) }),
  }
}
