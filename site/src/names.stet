// Names for the made-up people.

const given_names = """
  Ada Amir Anya Arlo Asha Bea Ben Bo Cai Cleo Dara Dev Edie Eli Emi Esme Femi Finn Freya Gus Hana
  Hugo Ida Idris Imani Ines Ivo Jin Jonah June Kai Kit Kofi Lale Leo Lina Luca Mabel Malik Maya Mei
  Milo Nadia Nell Nico Noor Olive Omar Otto Pia Priya Quinn Rafa Ravi Rosa Rudy Sami Sana Suki Tariq
  Tess Theo Uma Vera Wren Yara Yusuf Zola
  """.words()
  .list()

const surname_starts = "Ash Birch Bram Cob Elm Fern Gold Haw Hazel Holly Lark Marl Moss Oak Pen Reed Rook Rush Thorn Wil Wool Yar".words()
  .list()

const surname_ends = "by bury combe cott dale den field ford gate ham hurst ing ley low mere more ridge stead ton well wick wood worth".words()
  .list()

pub fn given(name: Size) -> Text { given_names[name % given_names.size] }

// There are 22 starts and 23 ends, so each of 506 houses has a name of its own.
pub fn surname(house: Size) -> Text {
  surname_starts[house % surname_starts.size] + surname_ends[house % surname_ends.size]
}

pub fn full(name: Size, house: Size) -> Text { "{given(name)} {surname(house)}" }

expect full(0, 0) == "Ada Ashby" and full(69, 22) == "Amir Ashworth"
expect Set.of(List.filled_by(506, house => surname(house))).size == 506
