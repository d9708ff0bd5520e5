import random
import ./csv_file
import ./inventory { read_islands, read_networks }
import ./sample_files { header, mistakes_in, two_islands }
import ./samples { retyped }

test "an island that's listed again with a no-break space is still a repeat" {
  text = "island,travel_cost\nNusa Penida,9000\nNusa\u{a0}Penida,9000\n"
  expect mistakes_in(:islands, text) == ["3: island \"Nusa\u{a0}Penida\" is already on line 2"]
}

test "a fixed network that's listed again with two spaces is still a repeat" {
  text = header + """
    Jawa,Jakarta,data center,10.0.0.0/8,5,yes,
    Jawa,Jakarta,data  center,10.0.0.0/8,5,no,
    """
  expect mistakes_in(:networks, text) == [`3: network "data  center" is already on line 2`]
}

const names = ["Nusa Penida", "Nusa Lembongan", "NusaPenida", "Nusa"]

test "two names are one just if they read the same" (seed: u32) {
  var rng = random.new(seed)
  for a in names {
    for b in names {
      (first, second) = (retyped(a, edit rng), retyped(b, edit rng))
      islands = "island,travel_cost\n{first},1\n"
      expect mistakes_in(:islands, "{islands}{second},1\n").is_empty() == (a != b)

      on_second = "{header}{second},Solo,lan,10.0.0.0/8,1,no,\n"
      if a == b {
        expect read_networks(on_second, read_islands(islands)) succeeds
      } else {
        expect read_networks(on_second, read_islands(islands)) fails csv_file.Mistakes { .. }
      }

      branches = "Jawa,{first},lan,10.0.0.0/8,1,no,\nJawa,{second},lan,10.0.0.0/8,1,no,\n"
      networks = "Jawa,Solo,{first},10.0.0.0/8,1,no,\nJawa,Solo,{second},10.0.0.0/8,1,no,\n"
      for rows in [branches, networks] {
        expect mistakes_in(:networks, header + rows).is_empty() == (a != b)
      }
    }
  }
}

test "a heading is found however it was typed" (seed: u32) {
  var rng = random.new(seed)
  headings = header.trim().split(',').map(heading => retyped(heading, edit rng))
  row = "Jawa,Solo,lan,10.0.0.0/8,1,no,core\n"
  expect read_networks("{headings.join(",")}\n{row}", two_islands())
    == read_networks(header + row, two_islands())
}

test "a name or a row that shows nothing is blank" (seed: u32) {
  var rng = random.new(seed)
  blank = retyped("", edit rng)
  expect mistakes_in(:networks, "{header}{blank}\nJawa,{blank},lan,10.0.0.0/8,1,no,\n")
    == ["3: branch is blank"]
}
