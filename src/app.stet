// The state of the interface, and what the reviewer can do to it.
import ./filter { Filter, StatusChoice, subsystems }
import ./flaw { Flaw }
import ./forecast { supported_hazards }
import ./name { Name }
import ./page { Page }
import ./review { Hazard, Review }
import ./tally { Tally, tally }
import ./wording
import ./work { Job }

pub type Tab = hazards | stale_links | work

// What a filter lets through. `total` counts the evidence beneath all of those hazards together.
// The widths are kept here so that a long list isn't measured again for each key.
pub data Listing {
  filter: Filter,
  hazards: List<Hazard>,
  total: Tally,
  stale_links: List<Size>,
  link_width: Size,
  jobs: List<Size>,
  job_width: Size,
}

// The ticked jobs, by their flaws, and how many hazards would be supported once they're done.
pub data Ticks { flaws: Set<Flaw>, forecast: Size }

// A filter that a menu offers, and the number of rows that it would list.
pub data Choice { title: Text, filter: Filter, rows: Size }
pub data Menu { title: Text, choices: Frozen<List<Choice>>, row: Size }

// A stale link or a job that's been opened, with all the hazards that it leaves unsupported.
pub data OpenFlaw { flaw: Flaw, hazards: Frozen<List<Hazard>>, row: Size = 0 }

// This is copied for each key, so whatever grows with the dossier is Frozen.
pub data App {
  listing: Frozen<Listing>,
  ticks: Frozen<Ticks>,
  tab: Tab = :hazards,
  hazard_row: Size = 0,
  link_row: Size = 0,
  job_row: Size = 0,
  menu: Menu? = none,
  opened: OpenFlaw? = none,
  // This covers `opened` if both are open.
  page: Page? = none,
  // The selected row of the untraced items, while their list is open.
  untraced_row: Size? = none,
  // The items whose whole history is open in a dialog.
  history_of: List<Size> = [],
}

fn listing_for(review: Review, filter: Filter) -> Frozen<Listing> {
  hazards = filter.hazards(review)
  total = tally(review.dossier, hazards.map(hazard => hazard.at))
  stale_links = filter.jobs(review, review.stale_links)
  link_width = wording.widest_name(review.dossier, review.stale_links, stale_links)
  jobs = filter.jobs(review, review.jobs)
  job_width = wording.widest_name(review.dossier, review.jobs, jobs)
  Frozen.of(Listing { filter, hazards, total, stale_links, link_width, jobs, job_width })
}

fn ticks_for(review: Review, take flaws: Set<Flaw>) -> Frozen<Ticks> {
  Frozen.of(Ticks { forecast: supported_hazards(review.dossier, flaws), flaws })
}

pub fn App.new(review: Review) -> App {
  claim result.ticks.flaws.is_empty()
  claim result.ticks.forecast == supported_hazards(review.dossier, result.ticks.flaws)

  App { listing: listing_for(review, Filter {}), ticks: ticks_for(review, Set()) }
}

// Ticks that job, or unticks it.
pub fn App.toggle(edit self, review: Review, job: Flaw) {
  claim identical(self, App { ..old self, ticks: @ticks })
  claim every flaw: Flaw {
    @ticks.flaws.has(flaw) == ((old @ticks).flaws.has(flaw) != (flaw == job))
  }

  claim @ticks.forecast == supported_hazards(review.dossier, @ticks.flaws)

  var flaws = copy @ticks.flaws
  if flaws.has(job) { _ = flaws.swap_remove(job) } else { flaws.add(job) }
  @ticks = ticks_for(review, flaws)
}

pub fn App.clear_ticks(edit self, review: Review) {
  claim identical(self, App { ..old self, ticks: @ticks }) and @ticks.flaws.is_empty()
  claim @ticks.forecast == supported_hazards(review.dossier, @ticks.flaws)

  @ticks = ticks_for(review, Set())
}

// The selection stays on its hazard, link or job if that's still listed.
pub fn App.narrow(edit self, review: Review, filter: Filter) {
  claim identical(@ticks, old @ticks)

  listing = listing_for(review, filter)
  @hazard_row = same_row(@listing.hazards, @hazard_row, listing.hazards)
  @link_row = same_row(@listing.stale_links, @link_row, listing.stale_links)
  @job_row = same_row(@listing.jobs, @job_row, listing.jobs)
  @listing = listing
  @menu = none
}

fn same_row<T: Equal>(before: [T], row: Size, after: [T]) -> Size {
  selected = before.get(row) else return 0
  after.find(selected) else 0
}

pub fn App.open_flaw(edit self, review: Review, job: Job) {
  affected = Set.of(job.hazards)
  hazards = review.hazards.filter(hazard => affected.has(hazard.at))
  @opened = OpenFlaw { flaw: job.flaw, hazards: Frozen.of(hazards) }
}

// A subsystem may have nothing but jobs. The other lists offer it only while it's the one in use.
fn App.other_subsystems(self, review: Review) -> Set<Name> {
  var names = Set<Name>()
  if @listing.filter.subsystem is some(name) { names.add(name) }
  if @tab is :work {
    for job in review.jobs { names.add(review.dossier.items[job.flaw.at()].subsystem) }
  }

  names
}

pub fn App.open_subsystem_menu(edit self, review: Review) {
  status = @listing.filter.status
  var offers: List<(Text, Filter)> = [("all", Filter { status })]
  for name in subsystems(review, @other_subsystems(review)) {
    offers.push((wording.subsystem(name), Filter { subsystem: name, status }))
  }

  @open_menu(review, "Subsystem", offers)
}

pub fn App.open_status_menu(edit self, review: Review) {
  offers = StatusChoice.all.map(status => ("{status.title}", Filter { ..@listing.filter, status }))
  @open_menu(review, "Status", offers)
}

fn App.row_count(self, review: Review, filter: Filter) -> Size {
  match @tab {
    :hazards => filter.hazards(review).size
    :stale_links => filter.jobs(review, review.stale_links).size
    :work => filter.jobs(review, review.jobs).size
  }
}

fn App.open_menu(edit self, review: Review, heading: Str, offers: [(Text, Filter)]) {
  choices =
    offers.map(((title, filter)) => Choice { title, filter, rows: @row_count(review, filter) })
  row = choices.find_where(choice => choice.filter == @listing.filter)
    else panic("the filter in use came from a menu")
  @menu = Menu { title: heading, choices: Frozen.of(choices), row }
}
