// The names that mothers are given.

// A night brings 60 mothers at most, and each is forgotten within four days. So no more than 240 of
// these are ever taken.
pub const all: List<Text> = """
  Alba Bruma Cala Dalia Elma Flora Gala Hiedra Iris Jara Kira Luna Malva Nube Oliva Perla Quina Rosa
  Selva Tila Uva Vega Willa Xana Yuca Zarza Brisa Ceiba Duna Gota Lima Menta Nuez Ola Palma Ruda Sol
  Abril Laia Mabel Bea Carla Rama Eda Nadia Pansy Sabia Daisy Hada Ida Talia Faye Gaia Jade Kaia Oda
  Zara Vera Yara Ada Lara Maia Ula Wanda Bela Celia Reed Edith Nara Paula Sage Dana Hana Ilse Tansy
  Fern Gema Jana Adela Laurel Malia Quinn Berta Cereza Rhea Kala Odile Zelda Elba Nell Paz Salvia
  Vida Agata Lea Maple Dafne Hazel Ines Tara Bianca Chloe Fiona Gilda Jazmin Ria Xenia Yedra Elena
  Nerea Pearl Sara Aida Leda Mar Uma Wren Karin Olga Zia Delia Hebe Inga Teal Birch Cira Rita Alma
  Lena Marta Elia Neva Pepa Senna Flavia Gina Joy Viola Blanca Clara Robin Amaia Lila Maude Diana
  Helga Iona Tess Yola Elsa Nia Petra Sidra Katya Ona Zinnia Freya Greta Julia Briar Cleo Rocio
  Ambar Lily Mila Dina Enid Hilda Irene Niebla Pia Queta Silvia Thea Una Vita Winnie Aria Linnea
  Mina Bruna Clover Romy Frida Gwen June Kiri Opal Zita Erica Nina Pilar Sira Yuki Dora Holly Irma
  Tilda Aster Lirio Mirta Bryony Cora Rowan Viva Fresa Gloria Juno Esme Noa Pippa Sofia Aura Lola
  Mora Baya Coral Ruby Dulce Haya Isla Tova Koa Oria Zoe Ursa Wilma Ava Lotus Moss Eva Nora Poppy
  Sorrel Beryl Cress Farah Goldie Josie Ruth Xia Yuna Dove Heidi Ivy Trini Avena Lucia Myrtle Vesna
  Eira Nuria Posy Stella Kim Orla Zora Betty Carmen Rue Quila Azalea Luz Miel Fleur Grace Jolie
  Dagny Honey Indra Tula Etta Nieve Prue Suki Bibi Cedra Runa Uxia Wendy Asha Lyra Misty Yvette
  Verna Kelda Otti Zuri Fauna Garza Jill Darya Hope Imani Tuva Ebba Nala Peony Signe Bonnie Cielo
  Raina Anouk Liana Mei
  """.words()
  .list()
  .map(word => Text(word))

test "there are enough names for five nights, all different, and each is one short word" {
  expect Set.of(all).size >= 300 and Set.of(all).size == all.size
  for name in all {
    expect 3 <= name.size <= 6 and name[0] is 'A'..='Z'
    expect name.bytes[1..].all(letter => letter is 'a'..='z')
  }
}
