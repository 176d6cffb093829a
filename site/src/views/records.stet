// The casebook, the dossiers and the ledger.
import fields
import extra/data_table
import widgets/tabs
import ../game
import ../rules/accounts { ledger, was_free }
import ../rules/agency { Closure }
import ../rules/cold_cases { cold_cases, nearest_proof, quotable_fact, was_missed }
import ../rules/facts { Question, Topic, Villager }
import ../rules/season { Case }
import ./case_file { Ending }
import ./findings { sentence }

table Book | title: Str {
  casebook | "Casebook"
  dossiers | "Dossiers"
  ledger   | "Ledger"
}

pub view Records() {
  var book = Book.casebook

  <tabs.Tabs
    id="books"
    aria-label="Records"
    items={Book.all}
    selected={@book}
    on.select={@book = value}
  >
    view label(tab) { {tab.title} }
  </tabs.Tabs>
  <tabs.Panel id="books" class="pages">
    match @book {
      :casebook => <Casebook/>
      :dossiers => for villager in Villager.all { <Dossier villager={villager}/> }
      :ledger => <Ledger/>
    }
  </tabs.Panel>
}

view Casebook() {
  live cold = cold_cases(game.agency)

  if game.agency.closures.is_empty() {
    <p>"Nothing is solved yet. The village sleeps uneasily."</p>
  }
  for closure in game.agency.closures.values().reversed() key closure.case.story {
    <SolvedCase closure={closure}/>
  }
  if not @cold.is_empty() {
    <section class="gone-cold">
      <h3>"Gone cold"</h3>
      for case in @cold { <ColdCase case={case}/> }
    </section>
  }
}

view SolvedCase(closure: Closure) {
  <article>
    <h3>{closure.case.story.title}</h3>
    <p class="receipt">
      "{closure.case.story.client} paid £{closure.case.fee} on day {closure.day}."
      if was_free(game.agency, closure) { " The proof was already on the board." }
    </p>
    <Ending case={closure.case}/>
    <KnownFacts questions={closure.proof}/>
  </article>
}

view ColdCase(case: Case) {
  <article id="cold-{case.story.name}">
    <h4>{case.story.title}</h4>
    <p class="receipt">
      "{case.story.client} would have paid £{case.fee}. It was due on day {case.deadline}."
    </p>
    <Ending case={case}/>
    <ul class="known" aria-label="Your nearest proof">
      for question in nearest_proof(game.agency, case) key question.index() {
        <li>
          if quotable_fact(game.agency, question) is some(fact) {
            {sentence(fact)}
          } else {
            "You haven't asked about {question.title()}."
          }
          if was_missed(game.agency, case, question) { " " <b class="missed">"Missed"</b> }
        </li>
      }
    </ul>
  </article>
}

view Dossier(villager: Villager) {
  <article>
    <h3>{villager.title}</h3>
    <p class="receipt">{villager.role}</p>
    <KnownFacts questions={Topic.all.map(topic => Question { villager, topic })}/>
  </article>
}

view KnownFacts(questions: List<Question>) {
  live pins = game.agency.pins.values().filter(pin => questions.has(pin.fact.question))

  <ul class="known">
    for pin in @pins key pin.fact { <li>{sentence(pin.fact)}</li> }
    if @pins.is_empty() { <li>"Nothing is known, which is suspicious in itself."</li> }
  </ul>
}

data Line { number: Int, day: Int, item: Text, amount: Int }
Line is fields.Fields

view Ledger() {
  live entries = ledger(game.agency)
  live lines = List.filled_by(@entries.size, number => {
    entry = @entries[number]
    Line { number, day: entry.day, item: entry.item, amount: entry.amount }
  })

  live columns = [
    data_table.column("day", "Day", width: 72),
    data_table.column("item", "Item"),
    data_table.column("amount", "Amount", width: 96, numeric: true),
  ]
  live table = data_table.table(@lines, line => "{line.number}", @columns, is_paged: false)

  <data_table.Table
    table={@table}
    label="Ledger"
    cards={false}
    style.max-height="calc(60vh - 3.5rem)"
  >
    view cell(line, field) {
      if field != "amount" {
        "{@table.cell_text(line, field)}"
      } else if line.amount < 0 {
        <span class="out">"−£{-line.amount}"</span>
      } else {
        <span class="in">"+£{line.amount}"</span>
      }
    }
  </data_table.Table>
  <p class="balance">"In the purse: £{game.agency.purse}"</p>
}
