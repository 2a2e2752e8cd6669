// Each caravan races under a team's name and color.
import ./field { Caravan }

pub table Team | title: Str | color: Literal {
  indigo       | "Indigo"   | "#3d4fc0"
  henna        | "Henna"    | "#bd3524"
  jade         | "Jade"     | "#0a7a66"
  plum         | "Plum"     | "#91308f"
}

pub fn team(caravan: Caravan) -> Team { Team.all[caravan] }
