// What a finished run earns.
import json { Json }

// The medals are in rising order.
pub table Medal | title: Str | color: Literal {
  bronze        | "Bronze"   | "#e09a62"
  silver        | "Silver"   | "#dde3ee"
  gold          | "Gold"     | "#ffcd57"
}

pub Medal is Json

pub fn earned(crossings: Size, record: Size, was_guided: Bool) -> Medal {
  claim (result == :gold) == (crossings <= record and not was_guided)
  claim (result == :bronze) == (crossings > record + 2)

  if crossings - record > 2 { return :bronze }
  if crossings > record or was_guided { :silver } else { :gold }
}

// Playing a round again never costs the medal that it has already earned.
pub fn best(held: Medal?, latest: Medal) -> Medal {
  claim result == latest or result == held
  claim Int(result) >= Int(latest) and Int(result) >= Int(held else latest)

  // This says it by name, so it doesn't rely on the order of the table's rows.
  claim (result == :gold) == (latest == :gold or held == :gold)
  claim if latest == :silver or held == :silver { result != :bronze }

  if held is some(medal) and Int(medal) > Int(latest) { medal } else { latest }
}

expect [4, 5, 6, 7].map(crossings => earned(crossings, 4, false))
  == [Medal.gold, :silver, :silver, :bronze]

expect earned(4, 4, true) == :silver
