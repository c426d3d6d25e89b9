// Makes generated changes to the files, and keeps its own account of what may be shown.
import server/scenarios { remove_file, write_file }
import /src/samples { note, png }
import ./folders { put_pair, rename_pair }
import ./machine { rename }

pub table Spot {
  a
  b
  c
}

pub table Dish {
  soup
  pie
}

// What head office and the kitchen may do.
pub type Act =
  | put(Spot, Dish)
  | cut_picture(Spot)
  | cut_note(Spot)
  | remove_picture(Spot)
  | rename(Spot, Spot)
  | replace_folder(kept: Spot)
  | sell_out(Dish?)
  | idle

// What the test knows of the files. Only complete pairs are in it.
pub data World { pairs: Map<Text, (List<u8>, Dish)> = Map(), sold_out: Dish? = none }

pub fn World.act(edit self, act: Act, step: Int) {
  match act {
    :put(spot, dish) => {
      put_pair(spot.name, note(1, [dish.name]), "picture {step}")
      @pairs[spot.name] = (png("picture {step}"), dish)
    }
    :cut_picture(spot) => @spoil(spot, () => write_file("slides/{spot.name}.png", png("")[..99]))
    :cut_note(spot) => @spoil(spot, () => write_file("slides/{spot.name}.json", note()[..9]))
    :remove_picture(spot) => @spoil(spot, () => remove_file("slides/{spot.name}.png"))
    :rename(from, to) => if @pairs.swap_remove(from.name) is some(pair) {
      if from != to { rename_pair(from.name, to.name) }
      @pairs[to.name] = pair
    }
    :replace_folder(kept) => {
      @pairs.retain((name, _) => name == kept.name)
      write_file("next/readme.txt", "")
      for name, (picture, dish) in @pairs {
        write_file("next/{name}.png", picture)
        write_file("next/{name}.json", note(1, [dish.name]))
      }

      rename("slides", "./old{step}")
      rename("next", "slides")
    }
    :sell_out(dish) => {
      write_file("sold-out.txt", dish?.name else "")
      @sold_out = dish
    }
    :idle => {}
  }
}

fn World.spoil(edit self, spot: Spot, how: fn()) {
  how()
  @pairs.swap_remove(spot.name)
}

pub fn World.allows(self, name: Str, picture: [u8]) -> Bool {
  @pairs.get(name) is some((whole, dish)) and whole == picture and @sold_out != dish
}
