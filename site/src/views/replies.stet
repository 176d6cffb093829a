// What each villager says when they're accused. None of it mentions a card or another villager,
// since that could be taken for a clue.
import ../rules/facts { Villager }

pub table confession(villager: Villager) -> Str {
  :major        => "Dash it, yes! Forty years in Intelligence, and Snoop is the first to ask me for any."
  :vicar        => "I have sinned, at sixpence a page. But you must admit that the roof looks lovely."
  :lady         => "One doesn't sell, dear. One leaves things lying about, and is sent a cheque."
  :baker        => "I baked them into Snoop's sausage rolls. He ate the first three reports."
  :ned          => "Fifty years I've been after moles. You get to see their side of it."
  :postmistress => "I'd steamed them open anyway, and it seemed a pity to waste the kettle."
}

pub table protest(villager: Villager) -> Str {
  :major        => "A MOLE? I HAVE NEVER DONE ANYTHING QUIETLY IN MY LIFE!"
  :vicar        => "I forgive you, naturally. I shall do so on Sunday, by name, for fifty minutes."
  :lady         => "Sell things? Like a shop? My solicitor will be round to faint on my behalf."
  :baker        => "The cheek! You'll have yesterday's buns from now on, and I'll be throwing them."
  :ned          => "Call me a weasel, or call me a stoat. But never that. Not in front of the traps."
  :postmistress => "Your notes? I've read them, dear, and I couldn't give them away."
}

expect Set.of(Villager.all.flat_map(it => ["{confession(it)}", "{protest(it)}"])).size == 12
