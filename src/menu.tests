// How each word on the menu sounds, in ARPAbet. Spelling is no guide: "sole" rhymes with "bowl".
// The accent is General American. Give a word an entry for each way that it's commonly said there,
// and not just for the way that suits the swap.
const dictionary = """
  and AH N D, and AE N D, and AH N
  boiled B OY L D, sole S OW L, soiled S OY L D, bowl B OW L
  peas P IY Z, carrots K EH R AH T S, keys K IY Z, parrots P EH R AH T S
  lox L AA K S, clams K L AE M Z, clocks K L AA K S, lambs L AE M Z
  kippers K IH P ER Z, slaw S L AO, slaw S L AA, slippers S L IH P ER Z, caw K AO, caw K AA
  lobster L AA B S T ER, mousse M UW S, mobster M AA B S T ER, loose L UW S
  duck D AH K, trout T R AW T, truck T R AH K, doubt D AW T
  chips CH IH P S, sherry SH EH R IY, ships SH IH P S, cherry CH EH R IY
  of AH V, of AH
  snow S N OW, poe P OW, sneeze S N IY Z
  mound M AW N D, rice R AY S, round R AW N D, mice M AY S
  pot P AA T, noodles N UW D AH L Z, knot N AA T, poodles P UW D AH L Z
  mixed M IH K S T, nuts N AH T S, nixed N IH K S T, mutts M AH T S
  pears P EH R Z, cheese CH IY Z, chairs CH EH R Z
  hot HH AA T, dog D AA G, dog D AO G, dot D AA T, hog HH AA G, hog HH AO G
  wings W IH NG Z, kale K EY L, kings K IH NG Z, whale W EY L
  quail K W EY L, snacks S N AE K S, snail S N EY L, quacks K W AE K S
  pork P AO R K, figs F IH G Z, fork F AO R K, pigs P IH G Z
  roast R OW S T, goat G OW T, ghost G OW S T, wrote R OW T
  rack R AE K, lamb L AE M, lack L AE K, ram R AE M
  jelly JH EH L IY, beans B IY N Z, belly B EH L IY, jeans JH IY N Z
  honey HH AH N IY, bun B AH N, bunny B AH N IY, hun HH AH N
  muffin M AH F IH N, pop P AA P, puffin P AH F IH N, mop M AA P
  tea T IY, buns B AH N Z, bee B IY, tons T AH N Z
  mug M AH G, juice JH UW S, jug JH AH G, moose M UW S
  cake K EY K, rolls R OW L Z, rake R EY K, coals K OW L Z
  flan F L AE N, flan F L AA N, pies P AY Z, pan P AE N, flies F L AY Z
  """

// The consonants before a word's first vowel, and the rest of it.
data Sound { onset: List<Text>, rest: List<Text> }

fn pronunciations(word: Str) -> List<Sound> {
  entries = dictionary.replace("\n", ",").split(',').map(entry => entry.words().map(w => "{w}"))
  sounds = entries.filter(entry => entry[0] == word).map(entry => {
    vowel = entry.find_where(sound => "AEIOU".has(sound[0])) else panic("a word has no vowel")
    Sound { onset: entry[1..vowel], rest: entry[vowel..] }
  })

  if sounds.is_empty() { panic("a word is missing") }
  sounds
}

// Every way to say the phrase.
fn aloud(phrase: Str) -> List<List<Sound>> {
  var readings: List<List<Sound>> = [[]]
  for word in phrase.lower_ascii().words() {
    readings = readings.flat_map(start => pronunciations(word).map(sound => start + [sound]))
  }

  readings
}

// However the order is said, swapping its opening sounds gives a way to say the reply.
fn is_spoonerism(ordered: Str, said: Str) -> Bool {
  aloud(ordered).all(sounds => {
    last = sounds.size - 1
    var swapped = copy sounds
    swapped[0].onset = sounds[last].onset
    swapped[last].onset = sounds[0].onset
    aloud(said).has(swapped) and swapped != sounds
  })
}

test "every swap works aloud" {
  dish = each(Dish.all)
  expect is_spoonerism(dish.ordered, dish.said)
}

test "a near miss isn't a spoonerism" {
  expect not is_spoonerism("peas and carrots", "keys and carrots")
  expect not is_spoonerism("peas and carrots", "parrots and keys")
  expect not is_spoonerism("peas and parrots", "peas and parrots")
}

test "a swap isn't a spoonerism if it works for only one way of saying a word" {
  expect not is_spoonerism("flan and pies", "pan and flies")
}

test "every dish is listed, and can be ordered by that name" {
  dish = each(Dish.all)
  expect listing().lines().has("  {dish.ordered}")
  expect find(dish.ordered) == dish
  expect find(dish.ordered.upper_ascii().replace(" ", "-")) == dish
  expect find(dish.ordered.replace(" and ", each(" & ", "&", "-&-"))) == dish
}

test "the menu doesn't give away what a dish becomes" {
  dish = each(Dish.all)
  expect not listing().lower_ascii().contains(dish.said.lower_ascii())
}

expect find("PEAS-and  carrots ") == :peas_and_carrots
expect find("keys and parrots") is none
expect find("") is none
expect find("&") is none and find("peas && carrots") is none and find("hot & dog") is none
