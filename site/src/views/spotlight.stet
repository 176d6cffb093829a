// Pointing at a fact or a case lights up whatever it's tied to.
import ../game
import ../rules/facts { Question }
import ./layout { case_in_place }
import ./strands { Strand, all_strands }

var pointed_fact: Question? = none
var pointed_place: Int? = none

pub live strands = all_strands(game.agency)
pub live lit_strands = @strands.filter(strand => is_lit(strand))

pub fn point_at_fact(question: Question?) { @pointed_fact = question }

pub fn point_at_place(place: Int?) {
  @pointed_place = place
  @pointed_fact = none
}

// A click moves the focus too, so this leaves alone any fact that's under the pointer.
pub fn focus_on_place(place: Int?) { @pointed_place = place }

fn is_lit(strand: Strand) -> Bool {
  if @pointed_fact is some(question) {
    return strand.from == :fact(question) or strand.to == :fact(question)
  }

  place = @pointed_place else return false
  case_in_place(game.agency, place)?.story == strand.story
}

pub fn is_pointed_at(question: Question) -> Bool { @pointed_fact == question }

pub fn lights_up(question: Question) -> Bool {
  if @pointed_fact is not none { return is_pointed_at(question) }
  @lit_strands.any(strand => strand.from == :fact(question))
}
