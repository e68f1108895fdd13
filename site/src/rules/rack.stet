// The player's own programs, and how long the silence has grown for each.
import json { Json }
import unicode
import ./pattern { Grid, Own, Pattern, presets }
import ./plan { SoakBars }
import ./report { Report }
import ./soak { Rung, longest_soak, soak_lengths }
import ./steadiness { Marks }

pub const most_programs = 8
pub const fewest_socks = 4
pub const longest_name = 24
const longest_gap = 8

// What's being pegged out. It has an `id` if it's a change to that program.
pub data Draft { id: Int? = none, name: Text = "", grid: Grid = "................" }

pub fn Draft.pattern(self) -> Pattern { unsaved(@grid) }

fn unsaved(grid: Grid) -> Pattern { :own(Own { id: 0, edition: 0, name: "", grid }) }

// The texts are the names of the other programs.
pub type Reason =
  | no_room
  | no_name
  | long_name
  | taken_name(Text)
  | few_socks
  | long_gap(Int)
  | taken_rhythm(Text)

pub data Refused {}

// A soak is saved with the rhythm that earned it, so neither can be saved without the other.
type Program { edition: Int, name: Text, grid: Grid, rung: Rung }
pub Program is Json

fn Program.bars(self) -> SoakBars { soak_lengths[@rung] }

fn Program.as_own(self, id: Int) -> Own { Own { id, edition: @edition, name: @name, grid: @grid } }

// Whether it has had the same socks ever since it was `earlier`.
fn Program.is_still(self, earlier: Own) -> Bool {
  @edition == earlier.edition and @grid == earlier.grid
}

// The programs are in the order that they were made, by id. No id is ever used twice.
pub type Rack { programs: Map<Int, Program> = Map(), next_id: Int = 1 }
  claim @programs.size <= most_programs
  claim every id, program in @programs { id < @next_id and is_playable(program.grid) }

pub Rack is Json

pub fn Rack.new() -> Rack { Rack {} }

fn socks(grid: Grid) -> Int { grid.bytes.count(mark => mark == 'x') }

fn is_playable(grid: Grid) -> Bool {
  socks(grid) >= fewest_socks and unsaved(grid).longest_gap() <= longest_gap
}

pub fn Rack.all(self) -> List<Own> { @programs.map((id, program) => program.as_own(id)) }

pub fn Rack.find(self, id: Int) -> Own? { @programs.get(id)?.as_own(id) }

pub fn Rack.bars(self, id: Int) -> SoakBars? { @programs.get(id)?.bars() }

pub fn Rack.is_full(self) -> Bool { @programs.size >= most_programs }

// Whether the program is still here, and has had the same socks all along.
pub fn Rack.still_has(self, earlier: Own) -> Bool {
  @programs.get(earlier.id) is some(program) and program.is_still(earlier)
}

// Whether saving would give a program other socks.
pub fn Rack.would_reset(self, draft: Draft) -> Bool {
  draft.id is some(id) and @programs.get(id) is some(program) and program.grid != draft.grid
}

pub fn Rack.save(edit self, draft: Draft) -> Own {
  claim if fails { identical(self, old self) }
  claim if succeeds { @find(result.id) == result and result.grid == draft.grid }
  claim if succeeds { draft.id == result.id or result.id >= old @next_id }
  claim if succeeds {
    every id: Int {
      id == result.id or @programs.get(id) == (old @programs).get(id)
    }
  }

  // The same socks keep their soak. Other socks start over, in a later edition.
  claim every id, before in old @programs {
    @programs.get(id) is some(after)
      and if after.grid == before.grid {
        after.rung == before.rung and after.edition == before.edition
      } else {
        after.bars() == 2 and after.edition > before.edition
      }
  }

  // No soak that was earned is given to another rhythm, or to another program.
  claim every id, after in @programs {
    after.bars() == 2
      or (old @programs).get(id) is some(before)
        and before.grid == after.grid
        and before.bars() == after.bars()
  }

  if not @objections(draft).is_empty() { fail Refused {} }
  id = @id_for(draft)
  name = Text(unicode.trim(draft.name))
  program = match @programs.get(id) {
    some(before) if before.grid == draft.grid => Program { ..before, name }
    some(before) => Program { edition: before.edition + 1, name, grid: draft.grid, rung: 0 }
    none => Program { edition: 1, name, grid: draft.grid, rung: 0 }
  }

  @next_id = max(@next_id, id + 1)
  @programs[id] = program
  program.as_own(id)
}

// A program that another tab has deleted meanwhile is saved as a new one.
fn Rack.id_for(self, draft: Draft) -> Int {
  if draft.id is some(id) and @programs.has(id) { id } else { @next_id }
}

// Every reason why the draft can't be saved.
pub fn Rack.objections(self, draft: Draft) -> List<Reason> {
  claim if result.is_empty() {
    is_playable(draft.grid) and (@programs.has(@id_for(draft)) or not @is_full())
  }

  id = @id_for(draft)
  rivals = presets.list() + @all().filter(own => own.id != id).map(own => Pattern.own(own))
  var reasons = List<Reason>()
  if id == @next_id and @is_full() { reasons.push(:no_room) }

  name = unicode.trim(draft.name)
  if name.is_empty() { reasons.push(:no_name) }
  if unicode.grapheme_count(name) > longest_name { reasons.push(:long_name) }
  if rivals.first_where(it => unicode.name_key(it.title()) == unicode.name_key(name))
      is some(rival) {
    reasons.push(:taken_name(rival.title()))
  }

  gap = draft.pattern().longest_gap()
  if socks(draft.grid) < fewest_socks { reasons.push(:few_socks) }
  if gap > longest_gap { reasons.push(:long_gap(gap)) }
  if rivals.first_where(it => it.grid() == draft.grid) is some(rival) {
    reasons.push(:taken_rhythm(rival.title()))
  }

  reasons
}

pub fn Rack.delete(edit self, chosen: Int) {
  claim not @programs.has(chosen) and @next_id == old @next_id
  claim every id: Int { id == chosen or @programs.get(id) == (old @programs).get(id) }

  @programs.retain((id, _) => id != chosen)
}

// A round only counts for a program that has had the same socks since it began.
pub fn Rack.record(edit self, round: Report) {
  claim every id: Int { @find(id) == old @find(id) }
  claim every id, before in old @programs {
    @programs.get(id) is some(after)
      and 0 <= after.rung - before.rung <= 1
      and (after.bars() > before.bars())
        == (Marks(round).is_steady()
          and not round.is_off_the_socks()
          and round.plan.pattern is :own(played)
          and (played.id, played.edition, played.grid) == (id, before.edition, before.grid)
          and before.bars() == round.plan.soak_bars
          and round.plan.soak_bars < longest_soak)
  }

  // No round costs a program its soak, whatever length it was played at.
  claim every id, before in old @programs { @bars(id) is some(bars) and bars >= before.bars() }

  :own(played) = round.plan.pattern else return
  edit program = @programs.get(played.id) else return
  if program.is_still(played) and soak.grown(program.rung, round) is some(next) {
    program.rung = next
  }
}

pub fn Rack.shorten(edit self, chosen: Int) {
  claim every id: Int { @find(id) == old @find(id) }
  claim every id, before in old @programs {
    @bars(id) is some(bars)
      and if id == chosen { bars < before.bars() or bars == 2 } else { bars == before.bars() }
  }

  edit program = @programs.get(chosen) else return
  program.rung = soak.shortened(program.rung)
}
