// Everything that the parents have proposed to each other.
import fields
import time { Date }
import extra/data_table { DataTable }
import ../../src/calendar { Calendar }
import ../../src/proposals { Listed }
import ./calendar_layout { CalendarLayout }
import ./status
import ./waiting { WaitingList }
import ./wording

view HistoryScreen(family_id: Text) at "/calendars/{family_id}/proposals" in CalendarLayout {
  live ours = await Server.calendar.get(family_id)
  live history = await Server.proposals.list(family_id)
  live open = @history.filter(it => it.proposal.closing is none)
  live closed = @history.filter(it => it.proposal.closing is not none).reversed()

  <title>"Proposals"</title>
  <header>
    <hgroup><h1>"Proposals"</h1><p>"Only the two of you see these."</p></hgroup>
    if @open.count(it => status.is_mine_to_answer(it.proposal, @ours)) >= 2 {
      <a class="button" href="/calendars/{family_id}/proposals/all">"Review all"</a>
    }
    <a class="button primary" href="/calendars/{family_id}/swap">"Propose a swap"</a>
  </header>
  if @open.is_empty() { <p class="empty">"Nothing is waiting for an answer."</p> }
  <WaitingList ours={@ours} waiting={@open}/>
  if not @closed.is_empty() {
    <h2>"History"</h2>
    <History ours={@ours} entries={@closed.map(it => Entry(it, @ours))}/>
  }
}

data Entry {
  id: Int,
  summary: Text,
  outcome: Text,
  is_agreed: Bool,
  author: Text,
  sent: Date,
  note: Text,
}

Entry is fields.Fields

fn Entry.new(listed: Listed, ours: Calendar) -> Entry {
  made = listed.proposal
  is_agreed = made.closing?.outcome == :agreed
  var summary = wording.summary(made.terms, ours)
  if is_agreed and made.terms is :swap(_) and made.closing is some(closing) {
    summary = "{status.agreement_name(ours, closing.agreements_before)}: {summary}"
  }

  Entry {
    id: listed.id,
    summary,
    outcome: status.label(made, ours),
    is_agreed,
    author: ours.names.parent(made.author),
    sent: made.date,
    note: made.note,
  }
}

view History(ours: Calendar, entries: List<Entry>) {
  live columns = [
    data_table.column("summary", "Proposal", sortable: false),
    data_table.column("outcome", "Outcome", filter: true),
    data_table.column("author", "From", filter: true),
    data_table.column("sent", "Sent"),
    data_table.column("note", "Note", sortable: false),
  ]
  live table = data_table.table(entries, entry => "{entry.id}", @columns)

  <DataTable table={@table} label="History">
    view cell(entry, field) {
      match field {
        "summary" => <a class="row-link" href="/calendars/{ours.id}/proposals/{entry.id}">
          {entry.summary}
        </a>
        "outcome" => <span class="badge" class.success={entry.is_agreed}>{entry.outcome}</span>
        "sent" => "{wording.short_date(entry.sent, ours.today)}"
        else => "{@table.cell_text(entry, field)}"
      }
    }
  </DataTable>
}
