// Admins open a line, and controllers see what's in it.
import error
import json { Json }
import sql { Row }
import server/db { Page, Tx }
import server/http { Created }
import server/row
import server/verbs { Verbs }
import ./access { Admin, Controller }
import ./api { Name, Paging, Volume }
import ./batches
import ./history
import ./linefill { Injection, Linefill }
import ./positions { Span }
import ./products { Product }
import ./sections { Pipe }

const max_terminals = 30

pub fn add_routes(edit router: http.Router<Text>) {
  router.change("POST /lines", open_line)
  router.read("GET /lines", list_lines)
  router.query("GET /lines/:line/terminals", list_terminals)
  router.query("GET /lines/:line/fill", show_fill)
}

type Length = Int where 1 <= it <= 10_000_000

// The sizes are those of the section that leads to the terminal.
data NewTerminal is Json { name: Name, liters: Volume, meters: Length, mix_liters: Volume }
  where mix_liters <= liters, "mix_liters can't be more than liters"

data OpeningBatch is Json { shipper: Int, product: Product, liters: Volume }

type NewTerminals = List<NewTerminal> where 1 <= it.size <= max_terminals
type OpeningBatches = List<OpeningBatch> where 1 <= it.size <= batches.max_in_line

// The terminals run from the source outward, and the batches are in the order they were pumped.
data NewLine is Json { name: Name, at: Moment, terminals: NewTerminals, batches: OpeningBatches }
data Opened is Json { id: Int, terminals: List<Int>, batches: List<Int> }

fn open_line(_: Admin, edit tx: Tx, new: NewLine) -> Created<Opened> {
  api.check_has_happened(new.at)
  volume = new.terminals.sum(terminal => Int(terminal.liters))
  filled = new.batches.sum(batch => Int(batch.liters))
  if filled != volume {
    fail error.bad_request(
      "The batches add up to {filled} liters, but the line holds {volume}.",
      code: "not_full",
    )
  }

  line = tx.execute_one<Int>(
    "insert into line (name) values ({new.name}) on conflict (name) do nothing returning id"
  ) else fail error.conflict("That name is taken.", code: "name_taken")

  pipes = new.terminals.map(terminal => add_terminal(edit tx, line, terminal))
  opening = new.batches.map(batch => Injection {
    batch: batches.add(edit tx, line, batch.shipper, batch.product, opening_liters: batch.liters),
    product: batch.product,
    liters: batch.liters,
  })

  history.save(edit tx, line, new.at, Linefill.opening(pipes, opening))
  Created(Opened {
    id: line,
    terminals: pipes.map(pipe => pipe.terminal),
    batches: opening.map(each => each.batch),
  })
}

fn add_terminal(edit tx: Tx, line: Int, new: NewTerminal) -> Pipe {
  terminal = row.required(tx.execute_one<Int>("""
    insert into terminal (line_id, name, liters, meters, mix_liters)
    values ({line}, {new.name}, {new.liters}, {new.meters}, {new.mix_liters}) returning id
    """))
  Pipe { terminal, liters: new.liters, meters: new.meters, mix_liters: new.mix_liters }
}

data Line is Json, Row { id: Int, name: Text }

fn list_lines(_: Controller, paging: Paging) -> Page<Line> {
  lines: sql.Rows<Line> = "select id, name from line"
  db.page<Line>(lines, "id", paging.page())
}

data Terminal is Json, Row { id: Int, name: Text, liters: Int, meters: Int, mix_liters: Int }

// They were added from the source outward, so that's the order of their ids.
fn list_terminals(_: Controller, edit tx: Tx, line: Int) -> List<Terminal> {
  terminals = tx.all<Terminal>("select * from terminal where line_id = {line} order by id")
  if terminals.is_empty() { fail error.not_found() }
  terminals
}

data When is http.Query { at: Moment? = none }
data FillView is Json { as_of: Moment, liters: Int, spans: List<Span> }

fn show_fill(_: Controller, edit tx: Tx, line: Int, when: When) -> FillView {
  snapshot = history.latest(edit tx, line, when.at)
  FillView {
    as_of: snapshot.at,
    liters: snapshot.fill.sections.sum(section => Int(section.pipe.liters)),
    spans: positions.spans(snapshot.fill),
  }
}
