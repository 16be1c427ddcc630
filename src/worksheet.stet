// The work on one room.
import ./cutting { CutError }
import ./describe
import ./doubts
import ./hints { Advice }
import ./measure { Length }
import ./outline { Fault, Room }
import ./plans
import ./protocol { RoomCommand, Verb }
import ./reply { ok, Reply }
import ./saving
import ./shopping { Choice, Finish, Purchase }
import ./survey { Correction, Survey, SurveyError }

type Stage = walking | in_wall(Size) | checked(Room)

// Products stay chosen when a measurement changes. Plans are never kept, so they can't go stale.
pub type Worksheet { survey: Survey, stage: Stage = :walking, chosen: Map<Finish, Choice> = Map() }
  claim every finish, choice in @chosen { choice.product.finish() == finish }
  claim if @stage is :in_wall(wall) { wall < @survey.walls.size }
  // A check never outlives the measurements that it was made on.
  claim if @stage is :checked(room) { room.survey == @survey }

// A command that came before the step that it needs.
pub type TooEarly = no_height | not_in_a_wall | not_checked | not_chosen

pub data BadOutline { fault: Fault, advice: Advice }

pub data BadProduct { finish: Finish, reason: CutError }

pub fn Worksheet.new(height: Length) -> Worksheet { Worksheet { survey: Survey(height) } }

// What's saved of a worksheet, which is all but the wall that the worker is in.
pub data SavedRoom { survey: Survey, is_checked: Bool, chosen: Map<Finish, Choice> }
  where every finish, choice in chosen { choice.product.finish() == finish }

pub fn Worksheet.saved(self) -> SavedRoom {
  SavedRoom { survey: @survey, is_checked: @stage is :checked(_), chosen: @chosen }
}

pub fn restore(saved: SavedRoom) -> Worksheet {
  // It comes back just as it was saved, outside any wall.
  claim result.saved() == saved and result.stage is not :in_wall(_)

  var sheet = Worksheet { survey: saved.survey, chosen: saved.chosen }
  if saved.is_checked {
    room = outline.enclose(saved.survey) catch _ { panic("a checked outline is sound") }
    sheet.stage = :checked(room)
  }

  sheet
}

pub fn Worksheet.copy_finishes(edit self, from: SavedRoom) { @chosen = from.chosen }

// What the worker is asked for next.
pub fn Worksheet.prompt(self) -> Text {
  match @stage {
    :walking => {
      others = match @survey.walls.size {
        0 => ""
        1..=3 => ", enter"
        else => ", enter, check"
      }

      "wall {@survey.walls.size + 1}: {Verb.wall.usage()}{others}"
    }
    :in_wall(wall) => "in wall {wall + 1}: {Verb.door.usage()}, {Verb.window.usage()}, leave"
    :checked(_) => {
      others = if @chosen.is_empty() { "" } else { ", plan, estimate" }
      "finishes: floor, trim, paper{others}"
    }
  }
}

// Whether a command's measurement is in `after`, and all the others are as they were.
spec fn is_recorded(before: Worksheet, command: RoomCommand, after: Survey) -> Bool {
  walls = before.survey.walls
  height = if command is :set_height(given) { given } else { before.survey.height }
  after.height == height and match command {
    :add_wall(leg) => survey.is_corrected(walls, :insert(walls.size, leg), after.walls)
    :correct(correction) => survey.is_corrected(walls, correction, after.walls)
    :add_opening(opening) => before.stage is :in_wall(wall)
      and survey.has_new_openings(before.survey, wall, walls[wall].openings + [opening], after)
    :remove_opening(index) => before.stage is :in_wall(wall)
      and index < walls[wall].openings.size
      and survey.has_new_openings(before.survey, wall, walls[wall].openings.without(index), after)
    else => after.walls == walls
  }
}

spec fn is_a_valid_measurement(sheet: Worksheet, command: RoomCommand) -> Bool {
  walls = sheet.survey.walls
  match command {
    :set_height(height) => survey.fit_under(walls, height)
    :add_wall(_) => walls.size < survey.max_walls
    :correct(correction) => survey.can_correct(walls, correction)
    :add_opening(opening) =>
      sheet.stage is :in_wall(wall) and survey.has_room_for(sheet.survey, wall, opening)
    :remove_opening(index) => sheet.stage is :in_wall(wall) and index < walls[wall].openings.size
    else => false
  }
}

pub fn Worksheet.run(edit self, command: RoomCommand) -> Reply {
  // A command that's refused changes nothing.
  claim if succeeds { result.is_ok() } else { self == old self }

  // A valid measurement is accepted, and no command changes any other.
  claim if is_a_valid_measurement(old self, command) { succeeds }
  claim if succeeds { is_recorded(old self, command, @survey) }

  // A finish stays as it was chosen, until it's chosen again or skipped.
  claim if succeeds {
    every finish: Finish {
      match command {
        :choose(choice) if choice.product.finish() == finish => @chosen.get(finish) == choice
        :skip(skipped) if skipped == finish => not @chosen.has(finish)
        else => @chosen.get(finish) == (old @chosen).get(finish)
      }
    }
  }

  // The commands that aren't saved leave nothing to save.
  claim if saving.change_made_by(command) is none { @saved() == (old self).saved() }

  // The check passes exactly when the outline is sound.
  claim if command is :check {
    succeeds == (outline.closes(@survey.walls) and outline.never_crosses(@survey.walls))
  }

  // Nothing is chosen, planned or estimated unless the outline is sound as it now stands.
  claim if succeeds and command is :choose(_) | :plan(_) | :estimate {
    outline.closes(@survey.walls) and outline.never_crosses(@survey.walls)
  }

  match command {
    :set_height(height) => @set_height(height)
    :add_wall(leg) => @correct(:insert(@survey.walls.size, leg))
    :correct(correction) => @correct(correction)
    :enter(wall) => @enter(wall)
    :add_opening(opening) => {
      @survey.add_opening(@entered_wall(), opening)
      ok("added the {describe.opening(opening)}")
    }
    :remove_opening(index) => {
      removed = @survey.remove_opening(@entered_wall(), index)
      ok("removed the {describe.opening(removed)}")
    }
    :leave => {
      wall = @entered_wall()
      @stage = :walking
      @list_openings(wall)
    }
    :check => @check_outline()
    :choose(choice) => {
      needed = purchase(@checked_room(), choice)
      @chosen[choice.product.finish()] = choice
      ok(describe.purchase(needed), describe.doubted(doubts.about_product(choice.product)))
    }
    :skip(finish) => {
      _ = @chosen.swap_remove(finish)
      ok("no {finish.name}")
    }
    :plan(finish) => {
      room = @checked_room()
      choice = @chosen.get(finish) else fail TooEarly.not_chosen
      plans.write_out(room, choice.product) catch reason { fail BadProduct { finish, reason } }
    }
    :estimate => @estimate()
    :show => ok("the ceiling is {@survey.height} mm high", describe.measurements(@survey))
    :export => @export()
  }
}

pub fn Worksheet.export(self) -> Reply {
  ok("paste these lines to enter the room again", describe.script(@survey))
}

// ## Measuring

fn Worksheet.set_height(edit self, height: Length) -> Reply {
  claim succeeds == survey.fit_under(old @survey.walls, height)
  claim if succeeds {
    @survey.height == height and @survey.walls == old @survey.walls and @chosen == old @chosen
  }

  claim if fails { self == old self }

  @survey.set_height(height)
  if @stage is :checked(_) { @stage = :walking }
  ok("the ceiling is {height} mm high")
}

fn Worksheet.correct(edit self, correction: Correction) -> Reply {
  @survey.correct(correction)
  @stage = :walking
  match correction {
    :fix(wall, leg) | :insert(wall, leg) => ok(describe.wall(wall, leg))
    :delete(wall) => ok("deleted wall {wall + 1} and its openings, and renumbered any after it")
  }
}

fn Worksheet.check_outline(edit self) -> Reply {
  room = outline.enclose(@survey) catch fault {
    fail BadOutline { fault, advice: hints.suggest(@survey) }
  }

  @stage = :checked(room)
  ok(describe.size(room), describe.doubted(doubts.about_room(@survey)))
}

fn Worksheet.enter(edit self, chosen: Size?) -> Reply {
  wall = chosen else Size.of(@survey.walls.size - 1) else fail SurveyError.no_such_wall
  @survey.check_has_wall(wall)
  @stage = :in_wall(wall)
  @list_openings(wall)
}

fn Worksheet.entered_wall(self) -> Size {
  :in_wall(wall) = @stage else fail TooEarly.not_in_a_wall
  wall
}

fn Worksheet.list_openings(self, index: Size) -> Reply {
  wall = @survey.walls[index]
  count = wall.openings.size.with_noun("opening", "openings")
  ok("wall {index + 1} is {wall.leg.length} mm, with {count}", describe.openings(wall))
}

// ## Finishes

fn Worksheet.checked_room(self) -> read Room {
  :checked(room) = @stage else fail TooEarly.not_checked
  room
}

fn Worksheet.estimate(self) -> Reply {
  list = @shopping_list()
  if list.is_empty() { fail TooEarly.not_chosen }
  products = list.map(needed => describe.purchase(needed))
  ok("shopping list", products + describe.doubted(doubts.about_estimate(list, @survey)))
}

pub fn Worksheet.shopping_list(self) -> List<Purchase> {
  // It has the chosen products and no others, each worked out for the room as it now stands.
  claim if succeeds {
    every _, choice in @chosen { result.count(needed => needed.choice == choice) == 1 }
  }

  claim if succeeds {
    @stage is :checked(room) and every needed in result {
      @chosen.get(needed.choice.product.finish()) == needed.choice
        and needed == shopping.purchase(room, needed.choice)
    }
  }

  room = @checked_room()
  choices = Finish.all.filter_map(finish => @chosen.get(finish))
  prove every _, choice in @chosen { choices.count(each => each == choice) == 1 }
  choices.map(choice => purchase(room, choice))
}

fn purchase(room: Room, choice: Choice) -> Purchase {
  claim if succeeds {
    result.choice == choice and result == shopping.purchase(room, choice)
  }

  shopping.purchase(room, choice) catch reason {
    fail BadProduct { finish: choice.product.finish(), reason }
  }
}
