// The puzzle that the player is making, their try at it, and the solution that lets them share it.
import json { Json, RawJson }
import ./challenge { Challenge, Goal, Par, Solution, Title, is_fair, max_par }
import ./cluster { Cluster }
import ./damage
import ./point { Point }
import ./puzzles { is_solved }
import ./shot { Shot }

// All that decides whether some shots solve a draft.
pub data Setup { atoms: List<Point>, goal: Goal }

pub fn Setup.starts_solved(self) -> Bool { is_solved(@atoms, @goal) }

// A cluster, and the shots that led to it. Only a try at the draft keeps its shots.
pub data Run { cluster: Cluster, shots: List<Shot> = [] }
pub Run is Json

// A solution stays with the setup that it was found for, so that it can return with that.
pub data Found { setup: Setup, shots: Solution }

pub type Draft {
  pub title: Title,
  pub readonly setup: Setup,
  pub readonly run: Run,
  pub readonly found: Found? = none,
  pub readonly chosen_par: Par? = none,

  // The try was started afresh as damaged, and there's been no move in it since.
  pub readonly try_was_damaged: Bool = false,

  // The solution was dropped as damaged, and the player has yet to dismiss the sentence about it.
  pub has_lost_solution: Bool = false,
}

pub Draft is Json

pub fn Draft.new(setup: Setup) -> Draft {
  claim result.title == "My puzzle" and result.setup == setup and result.solution() is none
  claim is_at_start(result) and result.chosen_par is none

  Draft { title: "My puzzle", setup, run: first_run(setup) }
}

fn first_run(setup: Setup) -> Run { Run { cluster: Cluster.exactly(setup.atoms) } }

// The try has the draft's very atoms, none of which counts as the player's.
spec fn is_at_start(draft: Draft) -> Bool {
  draft.run.shots.is_empty()
    and draft.run.cluster.fired == 0
    and draft.run.cluster.atoms == draft.setup.atoms
    and draft.run.cluster.originals_left == draft.setup.atoms.size
}

pub fn Draft.solution(self) -> Solution? {
  if @found is some(found) and found.setup == @setup { found.shots } else { none }
}

pub fn Draft.par(self) -> Par? {
  if @chosen_par is some(par) { par } else { @solution()?.size }
}

// The longest solution that can be shared.
pub fn Draft.most_shots(self) -> Par { @chosen_par else max_par }

// What a link to the draft would hold, or none if there's no solution within par.
pub fn Draft.to_share(self) -> Challenge? {
  claim (result is not none)
    == (@solution() is some(shots) and (if @chosen_par is some(par) { shots.size <= par }))

  claim if result is some(puzzle) {
    puzzle.title == @title
      and puzzle.goal == @setup.goal
      and puzzle.atoms == @setup.atoms
      and @found == Found { setup: @setup, shots: puzzle.solution }
      and puzzle.identity().par == (@chosen_par else puzzle.solution.size)
      and puzzle.identity().par == @par()
  }

  solution = try @solution()
  if solution.size > @most_shots() { return none }

  Setup { atoms, goal } = @setup
  Challenge { title: @title, goal, atoms, solution, chosen_par: @chosen_par }
}

// With none, the par is the solution's length.
pub fn Draft.choose_par(edit self, par: Par?) {
  // It changes no atom, try or solution, even if the solution is longer.
  claim identical(self, Draft { ..old self, chosen_par: par })

  @chosen_par = par
}

pub fn Draft.set_up(edit self, setup: Setup) {
  // The solution is only set aside, so it's there if its setup is restored.
  claim @setup == setup and @found == old @found and @title == old @title
  claim @chosen_par == old @chosen_par
  claim if setup == old @setup { self == old self } else { is_at_start(self) }

  if setup == @setup { return }

  @setup = setup
  @run = first_run(setup)
  @try_was_damaged = false
}

// Keeps a move in a try at `tried`, which another tab may have changed since.
pub fn Draft.keep(edit self, tried: Setup, run: Run) {
  claim @setup == old @setup and @title == old @title and @chosen_par == old @chosen_par
  claim if tried == @setup { @run == run } else { self == old self }

  // The solution is the first of the shortest runs that have solved it, in 40 shots at most.
  spec is_shortest = tried == old @setup
    and is_solved(run.cluster.atoms, tried.goal)
    and 1 <= run.shots.size <= 40
    and (if old @solution() is some(shots) { run.shots.size < shots.size })
  claim if is_shortest { @solution() == run.shots } else { @found == old @found }

  // No move takes the maker's link away, or raises its par.
  claim if old @solution() is some(was) { @solution() is some(now) and now.size <= was.size }
  claim if old @to_share() is some(was) { @to_share() is some(now) and now.par() <= was.par() }

  if tried != @setup { return }

  @run = run
  @try_was_damaged = false
  shots = Solution.of(run.shots) else return
  if @solution() is some(best) and best.size <= shots.size { return }
  if is_solved(run.cluster.atoms, @setup.goal) { @found = Found { setup: @setup, shots } }
}

// The setup whose try isn't what its shots lead to, and the solution that doesn't solve its setup.
pub data Findings { false_try: Setup? = none, false_solution: Found? = none }

// Fires the shots again, so it can take seconds.
pub fn Draft.audit(self) -> Findings {
  // A solution that passes makes a link that opens.
  claim if @to_share() is some(puzzle) { (result.false_solution is none) == is_fair(puzzle) }

  // A solution isn't damaged by being over the chosen par.
  claim if @solution() is some(solution) {
    (result.false_solution is none)
      == is_fair(Challenge { title: @title, goal: @setup.goal, atoms: @setup.atoms, solution })
  }

  var findings = Findings {}
  if @found is some(found) {
    Setup { atoms, goal } = found.setup
    puzzle = Challenge { title: @title, goal, atoms, solution: found.shots }
    if puzzle.fault() is not none { findings.false_solution = found }
  }

  // A longer try can't become a solution, and may have any number of shots.
  if @run.shots.size <= max_par and challenge.replay(@setup.atoms, @run.shots) != @run.cluster {
    findings.false_try = @setup
  }

  findings
}

// The draft may have changed since its audit, but a move in a false try leaves it false.
pub fn Draft.drop_damaged(edit self, findings: Findings) {
  claim @setup == old @setup and @title == old @title and @chosen_par == old @chosen_par
  claim if findings.false_try == @setup { is_at_start(self) } else { @run == old @run }
  claim @found == if old @found == findings.false_solution { none } else { old @found }

  if findings.false_try == @setup { (@run, @try_was_damaged) = (first_run(@setup), true) }
  if @found is not none and @found == findings.false_solution {
    (@found, @has_lost_solution) = (none, true)
  }
}

// What's saved of the workshop.
pub data Bench {
  draft: Draft? = none,

  // The draft was dropped as damaged, and the player has yet to dismiss the sentence about it.
  has_lost_draft: Bool = false,
}

pub Bench is Json { is_saved = true }

// Each part of a save is read apart from the rest, so that it can't spoil that.
data Unread is Json { draft: RawJson?, has_lost_draft: Bool = false }
data JustStart is Json { title: Title, setup: Setup, chosen_par: Par? = none }
data JustTry is Json { run: Run, try_was_damaged: Bool = false }
data JustSolution is Json { found: Found?, has_lost_solution: Bool = false }

// This never returns none, so that even the loss of the whole draft is told.
pub fn Bench.from_saved(text: Str) -> Bench? {
  saved = json.try_decode<Unread>(text) else return Bench { has_lost_draft: true }
  raw = saved.draft else return Bench { has_lost_draft: saved.has_lost_draft }
  draft = read_draft(raw.text())
  Bench { draft, has_lost_draft: saved.has_lost_draft or draft is none }
}

// Returns none if the draft's start is damaged.
fn read_draft(text: Str) -> Draft? {
  claim if result is some(draft) {
    damage.atoms_are_undamaged_spec(draft.setup.atoms)
      and damage.cluster_is_undamaged_spec(draft.run.cluster)
  }

  JustStart { title, setup, chosen_par } = try json.try_decode<JustStart>(text)
  if not damage.atoms_are_undamaged(setup.atoms) { return none }

  var draft = Draft { title, setup, run: first_run(setup), chosen_par }
  if json.try_decode<JustTry>(text) is some(saved)
      and saved.run.shots.size == saved.run.cluster.fired
      and damage.cluster_is_undamaged(saved.run.cluster) {
    (draft.run, draft.try_was_damaged) = (saved.run, saved.try_was_damaged)
  } else {
    draft.try_was_damaged = true
  }

  if json.try_decode<JustSolution>(text) is some(saved) {
    (draft.found, draft.has_lost_solution) = (saved.found, saved.has_lost_solution)
  } else {
    draft.has_lost_solution = true
  }

  draft
}
