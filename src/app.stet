// The state of the interface, and what the administrator can do to it. The state is copied for each
// key, so its large parts are frozen.
import time { Date }
import unicode
import ./closing
import ./dates
import ./folder { FileProblem, Folder, Loaded }
import ./lapsing { has_lapsed }
import ./letters
import ./outline { Row }
import ./plan { Obstacle, Plan }
import ./post { Post }
import ./ranking
import ./records { Offer, VisibleReason }
import ./register { HomeId, HouseholdId }

// A chain can be as long as the list of tenants, and more than this couldn't be read in one dialog.
const most_moves_at_once = 10

// What the last key did, or why it didn't.
pub type Notice = quiet | done(Text) | problem(Text)

pub type Dialog =
  // The offers that would fill the selected home and those that open beneath it.
  | fill(List<Offer>)
  | pass_over
  | accept
  | put_off
  | refuse
  | withdraw
  // The offers that have had no answer and those that depend on them, in the outline's order.
  | closing(Frozen<List<Offer>>)
  // These letters have been written, and wait to be recorded as sent.
  | post(Frozen<Post>)
  | history
  | find
  | help
  // Some refusals or pass-overs have lapsed, or edits to the association's files have ended some
  // offers. The history from this entry on says which, and isn't saved until the administrator
  // agrees.
  | changes(first_entry: Size)

pub type App {
  folder: Folder,
  pub readonly plan: Frozen<Plan>,
  pub readonly rows: Frozen<List<Row>>,
  // A proposal takes a look at every applicant, so it's only worked out once its row is shown.
  proposals: Map<HomeId, HouseholdId?> = Map(),
  pub readonly selected: Size = 0,
  // The household that holds the selected home's offer, or is proposed for it.
  pub readonly applicant: HouseholdId? = none,
  // Everyone who is eligible for the selected home, and which of them is selected.
  pub readonly queue: Frozen<List<HouseholdId>> = Frozen.of([]),
  pub place: Size = 0,
  pub readonly notice: Notice = :quiet,
  pub readonly dialog: Dialog? = none,
  // What has been typed in the dialog.
  pub typed: Text = "",
}
  // The outline and its proposals are never those of an earlier plan.
  claim @rows.value == outline.rows(@plan.value)
  claim every home, proposed in @proposals { proposed == @plan.proposal(home) }

  // No key changes the plan without saving the one that it leaves.
  claim every method {
    identical(@plan, old @plan)
      or last Folder.save_records(used, saved) returned _
        and used.path == @folder.path
        and saved == @plan.records()
  }

pub fn App.new(take loaded: Loaded, today: Date) -> App {
  claim every excluded in result.plan.exclusions {
    not has_lapsed((old loaded).records.history, excluded, today)
  }

  Loaded { folder: opened, register, records: saved } = take loaded
  plan = Plan.restore(register, lapsing.lapse(saved, today), today)
  rows = outline.rows(plan)
  known = saved.history.size
  dialog: Dialog? = if plan.history.size > known { :changes(known) } else { none }
  var app = App { folder: opened, plan: Frozen.of(plan), rows: Frozen.of(rows), dialog }
  app.load_queue()
  if app.dialog is none { app.report_empty_groups() }
  app
}

// A group such as `urgent` may well be empty, but so is one that rules.txt has misspelled.
fn App.report_empty_groups(edit self) {
  empty = @plan.register.empty_groups()
  if empty.is_empty() { return }
  noun = if empty.size == 1 { "group" } else { "groups" }
  @notice = :problem("Nobody is in the {noun} {empty.join(", ")}, which rules.txt gives priority.")
}

// This is none only if nothing is vacant.
pub fn App.row(self) -> Row? { @rows.get(@selected) }

// Returns the household that holds the row's offer, or else the one that's proposed for it.
pub fn App.applicant_in(edit self, row: Row) -> HouseholdId? {
  claim result
    == if row.offer is some(offer) { some(offer.household) } else { @plan.proposal(row.home) }

  if row.offer is some(offer) { return offer.household }
  if not @proposals.has(row.home) { @proposals[row.home] = @plan.proposal(row.home) }
  @proposals[row.home]
}

pub fn App.select(edit self, index: Size) {
  if index == @selected { return }
  @selected = index
  @notice = :quiet
  @load_queue()
}

pub fn App.select_next_open(edit self) {
  index = @next_row(row => row.offer is none) else {
    @notice = :done("Every vacancy has an offer.")
    return
  }

  @select(index)
}

// Selects the next row whose home or offer has the typed text in its id, address or name.
pub fn App.find(edit self) {
  wanted = unicode.name_key(@typed)
  index = @next_row(row => outline.search_key(@plan.register.value, row).contains(wanted)) else {
    @notice = :problem("No vacancy or offer matches that.")
    return
  }

  @dismiss_dialog()
  @select(index)
}

// Looks down from the selected row, and then from the top.
fn App.next_row(self, matches: fn(Row) -> Bool) -> Size? {
  for step in 1..=@rows.size {
    index = (@selected + step) % @rows.size
    if matches(@rows[index]) { return index }
  }

  none
}

fn App.select_home(edit self, home: HomeId) {
  @selected = @rows.find_where(row => row.home == home) else panic("that home is in the outline")
  @load_queue()
}

// The queue opens at the applicant who is in the outline.
fn App.load_queue(edit self) {
  row = @row() else return
  @queue = Frozen.of(ranking.queue(@plan.register.value, @plan.register.homes[row.home]))
  @applicant = @applicant_in(row)
  @place = @queue.find_where(id => @applicant == id) else 0
}

// Returns the offers that depend on the selected one, from the top down.
pub fn App.offers_below(self) -> List<Offer> { offers_in(@rows[@selected + 1..@chain_end()]) }

// Returns the position after the selected chain's last row.
fn App.chain_end(self) -> Size {
  var end = @selected + 1
  while end < @rows.size and @rows[end].depth > 0 { end += 1 }
  end
}

fn offers_in(rows: [Row]) -> List<Offer> { rows.filter_map(row => row.offer) }

pub fn App.open_dialog(edit self, dialog: Dialog) {
  @dialog = dialog
  @notice = :quiet
  @typed.clear()
}

pub fn App.dismiss_dialog(edit self) {
  @dialog = none
  @notice = :quiet
}

// Saves a decision, unless offers.json has changed or one of its sources has. Those are the
// association's three files.
fn App.check_sources_and_save(edit self, take plan: Plan) -> Bool {
  claim before Folder.save_records(used, _) {
    last Folder.check_files(checked) returned _ and identical(checked, used)
  }

  @folder.check_files() catch e {
    @notice = couldnt_save(e)
    return false
  }

  @save_ignoring_sources(plan)
}

// Saves the plan and then shows it, unless offers.json has changed. If it can't be saved, the
// screen keeps the one that it had.
fn App.save_ignoring_sources(edit self, take plan: Plan) -> Bool {
  claim if result {
    identical(@plan.value, old plan)
      and last Folder.save_records(used, saved) returned _
      and used.path == @folder.path
      and saved == @plan.records()
  } else {
    identical(@plan, old @plan)
  }

  @folder.save_records(plan.records()) catch e {
    @notice = couldnt_save(e)
    return false
  }

  @rows = Frozen.of(outline.rows(plan))
  @plan = Frozen.of(plan)
  @proposals.clear()
  @dismiss_dialog()
  true
}

// The message for a change already says what to do.
fn couldnt_save(problem: FileProblem) -> Notice {
  advice = if problem.is_change { "" } else { ", so try again" }
  :problem("Couldn't save{advice}: {problem.message}")
}

pub fn App.confirm_changes(edit self) {
  if @check_sources_and_save(@plan.value) { @report_empty_groups() }
}

// What to tell the administrator after a decision, and the home that it has opened, if any.
data Outcome { message: Text, opened: HomeId? = none }

// Applies a decision about the selected home to a copy of the plan, and saves that. It then goes on
// to the home that has opened, or else stays where it was.
fn App.decide(edit self, decision: fn(edit Plan, HomeId) -> Outcome fails Obstacle) {
  home = @row()?.home else return
  var draft = copy @plan.value
  outcome = decision(edit draft, home) catch e {
    @notice = :problem(e.message)
    return
  }

  if not @check_sources_and_save(draft) { return }
  @select_home(outcome.opened else home)
  @notice = :done(outcome.message)
}

// Nests the proposed applicant under the selected home.
pub fn App.offer(edit self, today: Date) {
  @decide((edit draft, home) => {
    offer = draft.offer(home, today)
    name = draft.register.name_of(offer.household)
    message = "Offered {home} to {name}, to move in on {dates.short(offer.move_in)}."
    Outcome { message, opened: offer.frees?.home }
  })
}

// Shows the offers that `fill` would make.
pub fn App.preview_fill(edit self, today: Date) {
  home = @row()?.home else return
  var draft = copy @plan.value
  offers = fill_chain(edit draft, home, today) catch e {
    @notice = :problem(e.message)
    return
  }

  @open_dialog(:fill(offers))
}

// The offers are worked out again, because the dialog may have been open since yesterday.
pub fn App.fill(edit self, today: Date) {
  @decide((edit draft, home) => {
    offers = fill_chain(edit draft, home, today)
    last = offers.last() else panic("fill_chain fails unless it makes an offer")
    message = "Made {offers.size.with_noun("offer", "offers")}."
    Outcome { message, opened: last.frees?.home }
  })
}

// Offers `top` and each home that opens beneath it, until one can't be offered. That's a failure
// only if it's `top`.
fn fill_chain(edit plan: Plan, top: HomeId, today: Date) -> List<Offer> {
  var offers: List<Offer> = [plan.offer(top, today)]
  while offers.size < most_moves_at_once and offers[offers.size - 1].frees is some(freed) {
    offer = plan.offer(freed.home, today) catch _ { break }
    offers.push(offer)
  }

  offers
}

pub fn App.pass_over(edit self, today: Date) {
  reason = @typed_reason() else return
  @decide((edit draft, home) => {
    household = draft.pass_over(home, reason, today)
    name = draft.register.name_of(household)
    Outcome { message: "Passed over {name}. {replacement(draft, home)}" }
  })
}

pub fn App.accept(edit self, today: Date) {
  @decide((edit draft, home) => {
    draft.accept(home, today)
    Outcome { message: "Recorded that {home} is accepted." }
  })
}

pub fn App.put_off(edit self, today: Date) {
  move_in = Date.parse(unicode.trim(@typed)) else {
    @notice = :problem("That isn't a date. Write one like 2027-04-01.")
    return
  }

  @decide((edit draft, home) => {
    draft.put_off(home, move_in, today)
    letter = if draft.is_beneath_overdue(home, today) {
      "held back by an overdue answer"
    } else {
      "due"
    }

    until = dates.short(move_in)
    Outcome { message: "Put off the move into {home} until {until}. Its letter is {letter}." }
  })
}

pub fn App.refuse(edit self, today: Date) {
  unraveled = describe_unraveling(@offers_below().size)
  @decide((edit draft, home) => {
    draft.refuse(home, today)
    Outcome { message: "Recorded the refusal{unraveled}. {replacement(draft, home)}" }
  })
}

pub fn App.withdraw(edit self, today: Date) {
  reason = @typed_reason() else return
  unraveled = describe_unraveling(@offers_below().size)
  @decide((edit draft, home) => {
    draft.withdraw(home, reason, today)
    Outcome { message: "Recorded the withdrawal{unraveled}." }
  })
}

// Returns the plan as closing would leave it today, and the offers that this ends.
fn App.draft_closing(self, today: Date) -> (Plan, List<Offer>) {
  var draft = copy @plan.value
  closing.close_unanswered(edit draft, today)
  ended = offers_in(@rows.value).filter(offer => not draft.offers.has(offer.home))
  (draft, ended)
}

// Shows the offers that `close_unanswered` would end.
pub fn App.preview_closing(edit self, today: Date) {
  @dismiss_dialog()
  (_, ended) = @draft_closing(today)
  if not ended.is_empty() { return @open_dialog(:closing(Frozen.of(ended))) }
  @notice = :done("No offer has passed its answer date without an answer.")
}

// The dialog may have been open since yesterday, and no offer is ended that it didn't list.
pub fn App.close_unanswered(edit self, listed: [Offer], today: Date) {
  (draft, ended) = @draft_closing(today)
  if ended != listed {
    @preview_closing(today)
    if @dialog is not none {
      @notice = :problem("The day has changed, and so has this list.")
    }

    return
  }

  closed = draft.exclusions.size - @plan.exclusions.size
  unraveled = describe_unraveling(listed.size - closed)
  if not @check_sources_and_save(draft) { return }
  @select_home(listed[0].home)
  @notice = :done("Closed {closed.with_noun("offer", "offers")} for no answer{unraveled}.")
}

pub fn App.reinstate(edit self, today: Date) {
  household = copy @queue[@place]
  @decide((edit draft, home) => {
    draft.reinstate(home, household, today)
    standing = if draft.offers.has(home) { " The offer that has been made stands." } else { "" }
    moved = if draft.moved.has(household) { " They have moved, so they aren't free." } else { "" }
    name = draft.register.name_of(household)
    Outcome { message: "Put {name} back in the queue.{moved}{standing}" }
  })
}

// Whatever there is to print, the last print mustn't be left to be posted.
pub fn App.print_chain(edit self) {
  claim Folder.save_letters called

  depth = @row()?.depth else return @print([])
  @print(offers_in(@rows[@selected - depth..@chain_end()]))
}

pub fn App.print_all(edit self) {
  claim Folder.save_letters called

  @print(offers_in(@rows.value))
}

fn App.print(edit self, offers: [Offer]) {
  if not @save_letters(letters.pages(@plan.register.value, offers)) { return }
  @notice = if offers.is_empty() {
    :done("There are no offers to print. {folder.letters_name} is now empty.")
  } else {
    :done("Wrote {offers.size.with_noun("letter", "letters")} to {folder.letters_name}.")
  }
}

fn App.save_letters(edit self, pages: Str) -> Bool {
  @folder.save_letters(pages) catch e {
    @notice = :problem("Couldn't write the letters: {e.message}")
    return false
  }

  true
}

// Writes the letters that are due, and asks whether they've been posted.
pub fn App.write_post(edit self, today: Date) {
  claim Folder.save_letters called
  claim Folder.save_records never called
  claim @dialog is none or last Folder.save_letters returned _

  @dismiss_dialog()
  var draft = copy @plan.value
  due = post.send(edit draft, @rows.value, today)
  if not @save_letters(letters.pages(@plan.register.value, due.offers, due.withdrawals)) { return }
  if due.size() > 0 { return @open_dialog(:post(Frozen.of(due))) }

  held_back = if due.held_back > 0 { " {post.describe_held_back(due.held_back)}" } else { "" }
  @notice = :done("No letters are due. {folder.letters_name} is now empty.{held_back}")
}

// What's recorded has to be what was written, and the dates in a letter depend on the day. The
// letters may be in the post, so they're recorded even if the association's files have changed.
pub fn App.record_post(edit self, written: Post, today: Date) {
  claim if written.day != today { Folder.save_records never called }
  claim every home, _ in @plan.offers { (old @plan).offers.has(home) }

  var draft = copy @plan.value
  if post.send(edit draft, @rows.value, today) != written {
    @write_post(today)
    if @dialog is not none {
      @notice = :problem("The day has changed, so the letters were written afresh.")
    }
  } else if @save_ignoring_sources(draft) {
    @notice = :done("Recorded {written.size().with_noun("letter", "letters")} as sent.")
  }
}

fn App.typed_reason(edit self) -> VisibleReason? {
  reason = VisibleReason.of(Text(unicode.trim(@typed)))
  if reason is none { @notice = :problem("A reason is required.") }
  reason
}

fn describe_unraveling(count: Int) -> Text {
  if count == 0 { "" } else { ", and withdrew {count.with_noun("offer", "offers")} below" }
}

fn replacement(plan: Plan, home: HomeId) -> Text {
  household = plan.proposal(home) else return "Nobody else is free."
  "Next is {plan.register.name_of(household)}."
}
