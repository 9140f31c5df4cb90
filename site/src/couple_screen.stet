// One couple's review, as their calligrapher sees it.
import avatar { Avatar }
import widgets/tabs
import ../../share/lettering { Sample, Swatch }
import ../../src/invitations
import ../../src/overview { Handed, Report }
import ../../src/settling
import ./couple_header { CoupleHeader, Invitation }
import ./couple_report { as_held, Client, clients_of }
import ./hand_several { HandSeveralDialog }
import ./handed_table { HandedTable }
import ./layout { Shell }
import ./matches { Chosen, Matches }
import ./next_sample { NextSample }
import ./sample_forms { SampleDialog }
import ./taste_view { Findings, Legend }
import ./unseen_samples { FittingSamples, RuledOutSamples }

type Pile = unseen | ruled_out | handed

view CoupleScreen(id: Text, edit pile: Pile = :unseen) at "/couples/{id}" in Shell {
  live report = await Server.overview.report(id)
  live invitees = await Server.invitations.waiting(id)
  var is_handing = false

  // This is a copy, since a new verdict can change the suggestion while the paper stays the same.
  var new_sample: Sample? = none

  <CoupleHeader id={id} details={@report.details}>
    if @report.chosen is none {
      <button on.click={@is_handing = true}>"Hand over several"</button>
    }
  </CoupleHeader>
  if @is_handing {
    <HandSeveralDialog report={@report} on.close={@is_handing = false}/>
  }
  if @new_sample is some(start) {
    <SampleDialog purpose={:add(start)} palette={@report.palette} on.close={@new_sample = none}/>
  }
  for invitee in @invitees key invitee.email { <Invitation id={id} invitee={invitee}/> }
  if @report.chosen is some(sample) {
    <Chosen held={as_held(@report, sample)}>
      <div class="row">
        <button on.click={await Server.settling.reopen(id, sample.number)}>
          "Reopen the review"
        </button>
        <p class="muted">"Until you do, their verdicts can't change."</p>
      </div>
    </Chosen>
  } else {
    <Matches report={@report}/>
    <NextSample report={@report} on.record={@new_sample = value}/>
  }
  if not @report.handed.is_empty() { <Tastes report={@report}/> }
  <tabs.Tabs
    id="piles"
    aria-label="Samples"
    items={Pile.all}
    selected={@pile}
    on.select={@pile = value}
  >
    view label(item) { {pile_label(@report, item)} }
  </tabs.Tabs>
  <tabs.Panel id="piles">
    match @pile {
      :unseen => <FittingSamples report={@report}/>
      :ruled_out => <RuledOutSamples report={@report}/>
      :handed => <HandedTable report={@report}/>
    }
  </tabs.Panel>
}

fn pile_label(report: Report, pile: Pile) -> Text {
  match pile {
    :unseen => "Still to show ({report.shortlist.fitting.size})"
    :ruled_out => "Ruled out ({report.shortlist.ruled_out.size})"
    :handed => "Handed over ({report.handed.size})"
  }
}

view Tastes(report: Report) {
  live listed = report.palette.in_use_and(report.handed.map(it => it.sample.style.ink))

  <div class="stack">
    <div class="tastes">
      for client in clients_of(report) {
        <TasteCard client={client} handed={report.handed} swatches={@listed}/>
      }
    </div>
    <Legend/>
  </div>
}

view TasteCard(client: Client, handed: [Handed], swatches: [Swatch]) {
  live verdicts = handed.map(it => client.verdict_on(it))
  live waiting = @verdicts.count(it => it is none)

  <article class="card taste" aria-label="{client.name}'s taste">
    <header>
      <Avatar name={client.name}/>
      <h2>{client.name}</h2>
      <p class="muted tally">
        "{@verdicts.count(it => it == :yes)} yes, {@verdicts.count(it => it == :no)} no"
        if @waiting > 0 { ", {@waiting} to mark" }
      </p>
    </header>
    <Findings person={client.taste} swatches={swatches}/>
  </article>
}
