// Matches a replacement or a void with the row above whose id it names.
import ./ledger { Charge, Mistake, Movement, Row }

// The row that has an id. A movement or a charge is given by its position among those read so far.
pub type Labeled = movement(Size) | charge(Size) | close | void | amended(on_line: Int) | several

pub type Ids { rows: Map<Text, Labeled> = Map() }

pub fn Ids.new() -> Ids { Ids {} }

// Lets the rows below name this one.
pub fn Ids.add(edit self, take id: Text, row: Labeled) {
  @rows[id] = if @rows.has(id) { :several } else { row }
}

// Returns the row that the amendment on `line` names, which can't then be named again.
pub fn Ids.amend(edit self, id: Str, line: Int, movements: [Movement], bills: [Charge]) -> Row {
  labeled = @rows.get(id) else fail Mistake { line, message: "no row above has the id {id}" }
  row: Row = match labeled {
    :movement(at) => :movement(movements[at])
    :charge(at) => :charge(bills[at])
    :close => fail Mistake { line, message: "{id} is a close, which can't be replaced or voided" }
    :void => fail Mistake { line, message: "{id} is a void, which can't be replaced or voided" }
    :amended(on_line) => fail Mistake {
      line,
      message: "{id} was already replaced or voided on line {on_line}",
    }
    :several => fail Mistake { line, message: "more than one row above has the id {id}" }
  }

  @rows[id] = :amended(line)
  row
}
