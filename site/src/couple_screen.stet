// One couple's review, as their calligrapher sees it.
import avatar { Avatar }
import ../../share/lettering { Verdict }
import ../../src/couples
import ../../src/overview { Report }
import ../../src/taste { Taste }
import ./couple_header { CoupleHeader, Invitation }
import ./handed_table { HandedTable }
import ./layout { Shell }
import ./taste_view { Findings, Legend }

view CoupleScreen(id: Text) at "/couples/{id}" in Shell {
  live report = await Server.overview.report(id)
  live invitees = await Server.couples.invitees(id)

  <CoupleHeader id={id} details={@report.details}/>
  for invitee in @invitees key invitee.email { <Invitation id={id} invitee={invitee}/> }
  if not @report.handed.is_empty() { <Tastes report={@report}/> }
  <HandedTable report={@report}/>
}

view Tastes(report: Report) {
  <div class="stack">
    <div class="tastes">
      <TasteCard
        name={report.details.first.name}
        person={report.first}
        verdicts={report.handed.map(it => it.first)}
      />
      <TasteCard
        name={report.details.second.name}
        person={report.second}
        verdicts={report.handed.map(it => it.second)}
      />
    </div>
    <Legend/>
  </div>
}

view TasteCard(name: Str, person: Taste, verdicts: List<Verdict?>) {
  live waiting = verdicts.count(it => it is none)

  <article class="card taste" aria-label="{name}'s taste">
    <header>
      <Avatar name={name}/>
      <h2>{name}</h2>
      <p class="muted tally">
        "{verdicts.count(it => it == :yes)} yes, {verdicts.count(it => it == :no)} no"
        if @waiting > 0 { ", {@waiting} to mark" }
      </p>
    </header>
    <Findings person={person}/>
  </article>
}
