// The stored reports, with their accepted and rejected rows. Only this module can edit them.
import time { Date }
import server/store
import ./grant_keys { GrantKey, contract_of, line_of }
import ./usage { JudgedRow, Rejection, Usage, Verdict }

// Who sent a report's file, and when. `replaces` is the id of the report that it corrects. That
// report's own record doesn't change, and it's listed only while no other names it here.
pub data Delivery {
  broadcaster: Text,
  file_name: Text,
  sha256: Text,
  received_at: Moment,
  replaces: Text? = none,
}

pub data Report { delivery: Delivery, rows_read: Size, accepted: Size, rejected: Size }
  where accepted + rejected == rows_read

// A report's id, and a line of its file.
pub type RowKey = (Text, Int)

pub fn line_in_file(row: RowKey) -> Int { row.1 }

pub data ReportIndexes {
  broadcaster: store.Index<Text>,
  counted_file: store.Index<(Text, Text)>,
  replaces: store.Index<Text>,
}

pub ReportIndexes is store.Indexes<Text, Report> {
  fn add_keys(edit self, _id: Text, report: Report) {
    Delivery { broadcaster, sha256, replaces, .. } = report.delivery
    @broadcaster.add(broadcaster)
    if replaces is some(earlier) { @replaces.add_unique(earlier) }

    // A file whose rows were all rejected may be sent again, as when its grant was uploaded late.
    if report.accepted > 0 { @counted_file.add((broadcaster, sha256)) }
  }
}

// How `last_airings` files a grant: by its contract and line, so that a new version of the names
// has nothing to upgrade there. Every other table and module goes by the whole GrantKey.
pub type GrantLine = (Text, Int)

fn without_title(grant: GrantKey) -> GrantLine { (contract_of(grant), line_of(grant)) }

// Of the rows that were accepted under a grant, one with the latest air date.
pub data LastAiring { date: Date, row: RowKey }
pub type LastAirings = store.Table<GrantLine, LastAiring>

// The rows are on disk, since they grow with every month. `last_airings` saves reading them all to
// find which days a grant has been used for.
pub type ReportLog {
  pub readonly reports: store.Table<Text, Report, store.InMemory, ReportIndexes> = store.Table(),
  pub readonly usage: store.Table<RowKey, Usage, store.OnDisk> = store.Table(),
  pub readonly rejections: store.Table<RowKey, Rejection, store.OnDisk> = store.Table(),
  pub readonly last_airings: LastAirings = store.Table(),
}

pub ReportLog is store.Tables

pub fn ReportLog.new() -> ReportLog { ReportLog {} }

// Whether each report has as many stored rows of each kind as it says, and no row lacks a report.
pub spec fn ReportLog.adds_up(self) -> Bool {
  every id: Text {
    report = @reports.row(id)
    @usage.count_in(:under(id)) == (report?.accepted else 0)
      and @rejections.count_in(:under(id)) == (report?.rejected else 0)
  }
}

spec fn is_noted(used: Usage, last_airings: LastAirings) -> Bool {
  last_airings.row((contract_of(used.grant), line_of(used.grant))) is some(last)
    and used.airing.date <= last.date
}

// Whether no accepted row is later than the last airing that's noted for its grant.
pub spec fn ReportLog.notes_last_airings(self) -> Bool {
  every key: RowKey {
    if @usage.row(key) is some(used) { is_noted(used, @last_airings) }
  }
}

spec fn ReportLog.has_row(self, id: Text, row: JudgedRow) -> Bool {
  match row.verdict {
    :accepted(used) => @usage.row((id, row.line)) == used
    :rejected(rejection) => @rejections.row((id, row.line)) == rejection
  }
}

// Whether every row in `was` is still there, and any other is one of `rows`, under the report `id`.
spec fn ReportLog.adds_only(self, was: ReportLog, id: Str, rows: [JudgedRow]) -> Bool {
  every key: RowKey {
    is_usage_kept = identical(@usage.row(key), was.usage.row(key))
    is_usage_added = was.usage.row(key) is none
      and @usage.row(key) is some(used)
      and is_among(rows, id, key, :accepted(used))

    is_rejection_kept = identical(@rejections.row(key), was.rejections.row(key))
    is_rejection_added = was.rejections.row(key) is none
      and @rejections.row(key) is some(rejection)
      and is_among(rows, id, key, :rejected(rejection))

    (is_usage_kept or is_usage_added) and (is_rejection_kept or is_rejection_added)
  }
}

spec fn is_among(rows: [JudgedRow], id: Str, key: RowKey, verdict: Verdict) -> Bool {
  (report, line) = key
  report == id and any row in rows { row.line == line and identical(row.verdict, verdict) }
}

pub fn ReportLog.add(edit self, id: Str, take delivery: Delivery, rows: [JudgedRow]) -> Report {
  claim result.delivery == old delivery
  claim result.rows_read == rows.size
  claim result.accepted == rows.count(row => row.verdict is :accepted(_))
  claim result.rejected == rows.count(row => row.verdict is :rejected(_))
  claim (old @reports).row(id) is none and @reports.row(id) == result
  claim @reports.differs_only_at(old @reports, id)
  claim every row in rows { @has_row(id, row) }
  claim @adds_only(old self, id, rows)
  claim if (old self).adds_up() { @adds_up() }
  claim if (old self).notes_last_airings() { @notes_last_airings() }
  claim @usage.count_in(:all) == (old @usage).count_in(:all) + result.accepted
  claim @rejections.count_in(:all) == (old @rejections).count_in(:all) + result.rejected

  var accepted: Size = 0, rejected: Size = 0
  for row in rows {
    invariant if (old self).notes_last_airings() { @notes_last_airings() }
    invariant every report: Text {
      @usage.count_in(:under(report))
        == (old @usage).count_in(:under(report)) + if report == id { accepted } else { 0 }
    }

    invariant every report: Text {
      @rejections.count_in(:under(report))
        == (old @rejections).count_in(:under(report)) + if report == id { rejected } else { 0 }
    }

    match row.verdict {
      :accepted(used) => {
        @usage.insert((id, row.line), used)
        note_airing(edit @last_airings, (id, row.line), used)
        accepted += 1
      }
      :rejected(rejection) => {
        @rejections.insert((id, row.line), rejection)
        rejected += 1
      }
    }
  }

  report = Report { delivery, rows_read: rows.size, accepted, rejected }
  @reports.insert(id, report)
  report
}

fn note_airing(edit last_airings: LastAirings, row: RowKey, used: Usage) {
  grant = without_title(used.grant)
  date = used.airing.date
  if last_airings.get(grant) is some(last) and date <= last.date { return }
  last_airings.put(grant, LastAiring { date, row })
}

// Returns the last airing that was accepted under a grant, even in a report that's been replaced.
pub fn ReportLog.last_airing(self, grant: GrantKey) -> LastAiring? {
  @last_airings.get(without_title(grant))
}

// Returns that airing if the grant would no longer cover it, were it to end on `end`.
pub fn ReportLog.airing_left_out(self, grant: GrantKey, end: Date) -> LastAiring? {
  last = try @last_airing(grant)
  if last.date < end { none } else { last }
}

// Whether the row that `last` names was accepted under that grant, and for that date.
pub fn ReportLog.bears_out(self, grant: GrantLine, last: LastAiring) -> Bool {
  @usage.get(last.row) is some(used)
    and without_title(used.grant) == grant
    and used.airing.date == last.date
}

// Returns the row of each grant's last airing, if an earlier build stored usage without noting any.
pub fn ReportLog.find_unnoted(self) -> List<RowKey> {
  if @last_airings.size() > 0 { return [] }
  var found: LastAirings = store.Table()

  // allow(lost-edit): only the rows' keys are wanted, and `note_airings` saves them.
  for row in @usage.all() { note_airing(edit found, row.key(), row.value()) }
  found.all().values().map(last => last.row)
}

pub fn ReportLog.note_airings(edit self, rows: [RowKey]) {
  claim identical(self, ReportLog { ..old self, last_airings: @last_airings })
  claim if (old self).notes_last_airings() { @notes_last_airings() }

  for row in rows {
    used = @usage.get(row) else panic("accepted rows are never removed")
    note_airing(edit @last_airings, row, used)
  }
}

spec fn counts(report: Report, delivery: Delivery) -> Bool {
  report.accepted > 0
    and report.delivery.broadcaster == delivery.broadcaster
    and report.delivery.sha256 == delivery.sha256
}

spec fn ReportLog.is_replacement(self, later: Text, earlier: Text) -> Bool {
  @reports.row(later) is some(report) and report.delivery.replaces == earlier
}

spec fn ReportLog.is_listed(self, id: Text) -> Bool {
  every later: Text { not @is_replacement(later, id) }
}

spec fn ReportLog.has_counted(self, id: Text, delivery: Delivery) -> Bool {
  @reports.row(id) is some(report) and counts(report, delivery)
}

// Whether each replaced report has just one replacement, which its own broadcaster sent.
pub spec fn ReportLog.replaces_once(self) -> Bool {
  every id: Text {
    if @reports.row(id) is some(report) and report.delivery.replaces is some(earlier) {
      @reports.row(earlier)?.delivery.broadcaster == report.delivery.broadcaster
        and every other: Text {
          if @is_replacement(other, earlier) { other == id }
        }
    }
  }
}

// Whether no broadcaster's file has accepted rows in two listed reports.
pub spec fn ReportLog.counts_files_once(self) -> Bool {
  every a: Text {
    every b: Text {
      if a != b
          and @reports.row(a) is some(first)
          and first.accepted > 0
          and @has_counted(b, first.delivery) {
        not @is_listed(a) or not @is_listed(b)
      }
    }
  }
}

// Returns the newest report, with its id, that has counted usage from this broadcaster's file.
fn ReportLog.find_counted(self, delivery: Delivery) -> (Text, Report)? {
  // The script is sent what's found, so that must never be another broadcaster's report.
  claim if result is some((id, report)) { @reports.row(id) == report and counts(report, delivery) }
  claim every id: Text {
    if @reports.row(id) is some(report) and counts(report, delivery) {
      result is some((newest, _)) and id <= newest
    }
  }

  file = (delivery.broadcaster, delivery.sha256)
  for row in @reports.all_with_key(it => it.counted_file, file).reversed() {
    return (row.key(), row.value())
  }

  none
}

// Returns a listed report, other than `except`, that counts usage from this broadcaster's file.
pub fn ReportLog.find_listed(self, delivery: Delivery, except: Str) -> Text? {
  claim if result is some(id) {
    id != except and @has_counted(id, delivery) and @is_listed(id)
  }

  claim if result is none {
    every id: Text {
      if id != except and @has_counted(id, delivery) { not @is_listed(id) }
    }
  }

  file = (delivery.broadcaster, delivery.sha256)
  for row in @reports.all_with_key(it => it.counted_file, file) {
    if row.key() != except and @find_replacement(row.key()) is none { return row.key() }
  }

  none
}

// Returns the report, with its id, that has replaced the report `id`.
pub fn ReportLog.find_replacement(self, id: Str) -> (Text, Report)? {
  claim if result is some((later, report)) {
    @reports.row(later) == report and @is_replacement(later, id)
  }

  claim if result is none { @is_listed(id) }

  @reports.find(it => it.replaces, id)
}

pub fn ReportLog.is_from(self, id: Str, broadcaster: Str) -> Bool {
  @reports.get(id) is some(report) and report.delivery.broadcaster == broadcaster
}

// What becomes of a delivery. Only a new one is stored.
pub type Admission =
  | new
  | repeat(id: Text, report: Report)
  | no_such_report
  | already_replaced(by: Text)
  | already_counted(by: Text)

// Whether `admission` is the reply that README.md gives to a file that's to replace `earlier`.
spec fn ReportLog.suits_correction(
  self,
  admission: Admission,
  delivery: Delivery,
  earlier: Text,
) -> Bool {
  is_theirs = @reports.row(earlier)?.delivery.broadcaster == delivery.broadcaster
  match admission {
    :no_such_report => not is_theirs
    :repeat(id, report) =>
      is_theirs and @is_replacement(id, earlier) and report.delivery.sha256 == delivery.sha256
    :already_replaced(id) => is_theirs
      and @is_replacement(id, earlier)
      and @reports.row(id)?.delivery.sha256 != delivery.sha256
    :already_counted(id) => is_theirs
      and @is_listed(earlier)
      and id != earlier
      and @has_counted(id, delivery)
      and @is_listed(id)
    :new => is_theirs and @is_listed(earlier) and every id: Text {
      if id != earlier and @has_counted(id, delivery) { not @is_listed(id) }
    }
  }
}

pub fn ReportLog.admit(self, delivery: Delivery) -> Admission {
  claim if result is :repeat(id, report) { @reports.row(id) == report }
  claim if delivery.replaces is some(earlier) {
    @suits_correction(result, delivery, earlier)
  } else if result is :repeat(newest, _) {
    @has_counted(newest, delivery) and every id: Text {
      if @has_counted(id, delivery) { id <= newest }
    }
  } else {
    result is :new and every id: Text { not @has_counted(id, delivery) }
  }

  // A script is never told of another broadcaster's report.
  claim if @replaces_once()
      and result is :repeat(id, _) | :already_replaced(id) | :already_counted(id) {
    @reports.row(id)?.delivery.broadcaster == delivery.broadcaster
  }

  earlier = delivery.replaces else {
    return if @find_counted(delivery) is some((id, report)) { :repeat(id, report) } else { :new }
  }

  if not @is_from(earlier, delivery.broadcaster) { return :no_such_report }
  if @find_replacement(earlier) is some((id, later)) {
    is_retry = later.delivery.sha256 == delivery.sha256
    return if is_retry { :repeat(id, later) } else { :already_replaced(id) }
  }

  if @find_listed(delivery, except: earlier) is some(id) { :already_counted(id) } else { :new }
}
