// A plain model of which names and plate numbers are taken, as plates are drawn and archived.
import server/scenarios { run_command, write_file }
import /src/shop
import ./helpers/by_hand { delete_by_hand, move_by_hand }
import ./helpers/commands { output, submitting }
import ./helpers/refusals { archived_part, archived_plate, failure }
import ./helpers/shops { with_shop }
import ./helpers/slots { Few }

// It holds two bricks at most.
data PlateOfBricks {
  status: shop.Status = :open,
  number: Int,
  bricks: List<Int>,
  has_drawing: Bool = false,
}

fn PlateOfBricks.path(self) -> Path { "shop/{@status.name}/{@number}" }

data ArchivingModel {
  plates: List<PlateOfBricks> = [],
  archive: List<PlateOfBricks> = [],
  drawn: List<(Int, Int)> = [],  // Each brick that was ever on a drawing, and that plate's number.
}

type Brick = Int where 1 <= it <= 6

type ArchivingStep =
  | send(Brick)
  | seal(Few)
  | seal_by_hand(Few)
  | draw(Few)
  | archive(Few)
  | take_out(Few)
  | put_back
  | reopen(Few)
  | renumber(Few, to: Few)

type ArchivingSteps = List<ArchivingStep> where it.size <= 25

fn ArchivingModel.find(self, number: Int) -> Size? {
  @plates.find_where(plate => plate.number == number)
}

fn ArchivingModel.send(edit self, brick: Brick) {
  name = "p{brick}"
  if @plates.first_where(plate => plate.bricks.has(brick)) is some(plate) {
    receipt = output(submitting(name, "brick"))
    expect receipt.contains("plate={plate.number} status={plate.status.name} ")
    expect receipt.ends_with("added_seconds=0 moved=0")
  } else if @drawn.filter(pair => pair.0 == brick).max() is some((_, number)) {
    for command in [submitting(name, "brick"), "find {name}", "pin {name}", "unpin {name}"] {
      expect run_command(command) == archived_part(name, number)
    }
  } else {
    @place(brick)
  }
}

fn ArchivingModel.place(edit self, brick: Brick) {
  roomy = @plates.filter(plate => plate.status == :open and plate.bricks.size < 2)
  used = @plates.map(plate => plate.number) + @drawn.map(pair => pair.1)
  number = roomy.map(plate => plate.number).min() else ((used.max() else 0) + 1)
  expect output(submitting("p{brick}", "brick")).contains("plate={number} status=open")
  if @find(number) is some(at) {
    @plates[at].bricks.push(brick)
  } else {
    @plates.push(PlateOfBricks { number, bricks: [brick] })
  }
}

fn ArchivingModel.seal(edit self, number: Int) {
  at = @find(number) else {
    is_archived = @drawn.any(pair => pair.1 == number)
    for command in ["seal {number}", "draw {number}"] {
      expect run_command(command)
        == if is_archived {
          archived_plate(number)
        } else {
          failure(1, "there's no plate {number}")
        }
    }

    return
  }

  output("seal {number}")
  @plates[at].status = :sealed
  @remember(at)
}

// Any drawing that's headed as sealed counts, however it was got.
fn ArchivingModel.draw(edit self, number: Int) {
  at = @find(number) else return
  is_sealed = output("draw {number}").contains("(sealed)")
  expect is_sealed == (@plates[at].status == :sealed)
  if is_sealed { @remember(at) }
}

fn ArchivingModel.remember(edit self, at: Size) {
  @plates[at].has_drawing = true
  @drawn += @plates[at].bricks.map(brick => (brick, @plates[at].number))
}

fn ArchivingModel.move(edit self, at: Size, status: shop.Status, number: Int) {
  moved = PlateOfBricks { ..@plates[at], status, number }
  move_by_hand(@plates[at].path(), moved.path())
  @plates[at] = moved
}

fn ArchivingModel.take_out(edit self, number: Int) {
  plate = @plates.remove(@find(number) else return)
  if plate.has_drawing {
    move_by_hand(plate.path(), "archive{@archive.size}")
    @archive.push(plate)
  } else {
    delete_by_hand(plate.path())
  }
}

fn ArchivingModel.carry_out(edit self, step: ArchivingStep) {
  match step {
    :send(brick) => @send(brick)
    :seal(number) => @seal(number)
    :seal_by_hand(number) => if @find(number) is some(at) and @plates[at].status == :open {
      @move(at, :sealed, number)
    }
    :draw(number) => @draw(number)
    :archive(number) => {
      @seal(number)
      @take_out(number)
    }
    :take_out(number) => @take_out(number)
    :put_back => if @archive.last() is some(plate) and @find(plate.number) is none {
      move_by_hand("archive{@archive.size - 1}", plate.path())
      @plates.push(@archive.pop() else panic("it has a last"))
    }
    :reopen(number) => if @find(number) is some(at) and @plates[at].has_drawing {
      @move(at, :open, number)
      scenarios.remove_file("shop/open/{number}/layout.svg")
      @plates[at].has_drawing = false
    }
    :renumber(number, to) => if @find(number) is some(at) and @find(to) is none {
      @move(at, @plates[at].status, to)
    }
  }
}

test "the shop agrees with a plain model of which names and numbers are taken" (
  steps: ArchivingSteps,
) with scenarios {
  set_time_limit(120s)
  with_shop(() => {
    write_file("brick", "###\n###\n")
    var model = ArchivingModel {}
    for brick in 1..=3 { model.send(brick) }
    for step in steps { model.carry_out(step) }
    for brick in 1..=6 { model.send(brick) }
  })
}
