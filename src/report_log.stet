// The stored reports, with their accepted and rejected rows. Only this module can edit them.
import server/store
import ./usage { JudgedRow, Rejection, Usage }

// Who sent a report's file, and when.
pub data Delivery { broadcaster: Text, file_name: Text, sha256: Text, received_at: Moment }

pub data Report { delivery: Delivery, rows_read: Size, accepted: Size, rejected: Size }
  where accepted + rejected == rows_read

// A report's id, and a line of its file.
pub type RowKey = (Text, Int)

pub data ReportIndexes { broadcaster: store.Index<Text>, counted_file: store.Index<(Text, Text)> }

pub ReportIndexes is store.Indexes<Text, Report> {
  fn add_keys(edit self, _id: Text, report: Report) {
    Delivery { broadcaster, sha256, .. } = report.delivery
    @broadcaster.add(broadcaster)

    // A file whose rows were all rejected may be sent again, as when its grant was uploaded late.
    if report.accepted > 0 { @counted_file.add_unique((broadcaster, sha256)) }
  }
}

// The rows are on disk, since they grow with every month.
pub type ReportLog {
  pub readonly reports: store.Table<Text, Report, store.InMemory, ReportIndexes> = store.Table(),
  pub readonly usage: store.Table<RowKey, Usage, store.OnDisk> = store.Table(),
  pub readonly rejections: store.Table<RowKey, Rejection, store.OnDisk> = store.Table(),
}

pub ReportLog is store.Tables

pub fn ReportLog.new() -> ReportLog { ReportLog {} }

spec fn ReportLog.has_row(self, id: Text, row: JudgedRow) -> Bool {
  match row.verdict {
    :accepted(used) => @usage.row((id, row.line)) == used
    :rejected(rejection) => @rejections.row((id, row.line)) == rejection
  }
}

pub fn ReportLog.add(edit self, id: Str, take delivery: Delivery, rows: [JudgedRow]) -> Report {
  claim result.rows_read == rows.size
  claim result.accepted == rows.count(row => row.verdict is :accepted(_))
  claim result.rejected == rows.count(row => row.verdict is :rejected(_))
  claim every row in rows { @has_row(id, row) }

  var accepted: Size = 0, rejected: Size = 0
  for row in rows {
    match row.verdict {
      :accepted(used) => {
        @usage.insert((id, row.line), used)
        accepted += 1
      }
      :rejected(rejection) => {
        @rejections.insert((id, row.line), rejection)
        rejected += 1
      }
    }
  }

  report = Report { delivery, rows_read: rows.size, accepted, rejected }
  @reports.insert(id, report)
  report
}

// Returns the report, with its id, that has already counted usage from this broadcaster's file.
pub fn ReportLog.find_counted(self, delivery: Delivery) -> (Text, Report)? {
  @reports.find(it => it.counted_file, (delivery.broadcaster, delivery.sha256))
}
