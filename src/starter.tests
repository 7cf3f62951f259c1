import ./linking
import ./places { Place, anywhere }
import ./samples { glyphs_of, id_of }
import ./screens { texts_in, with_starter }
import ./search { Search }

test "the starter set has no broken, unknown or circular entries" {
  expect linking.load(file, "").problems.is_empty()
}

test "every starter character has a reading, and no two parts have the same name" {
  characters = linking.load("", file).dictionary.characters
  expect characters.size > 150 and characters.all(character => not character.reading.is_empty())

  parts = Set.of(characters.flat_map(character => character.part_ids()))
  expect Set.of(parts.map(part => characters[part].name())).size == parts.size
}

test "饭 is found by 饣 and the 又 inside its 反" {
  var screen = with_starter()
  expect screen.pick("饣").text().contains("又 again")

  frame = screen.pick("又")
  expect screen.candidates() == "饭"
  expect texts_in(frame, "Details")[3..9] == [
    " 饭 fàn cooked rice",
    " ├─ 饣 shí food, left (left)",
    " │  └─ 食 shí food (left)",
    " └─ 反 fǎn opposite (right)",
    "    └─ 又 yòu again (right, inside)",
    "",
  ]
}

test "a part that's in plain sight inside another finds its character" {
  (parts, listed) = each(
    ("火小", "炒"),
    ("木日", "香"),
    ("羊田", "鲜"),
    ("虫卜", "虾"),
    ("十甘", "甜"),
    ("人可", "歌"),
    ("口口大", "哭器"),
    ("木口", "杏呆和枯架桔椅"),
  )
  expect with_starter(picks: parts).candidates() == listed
}

test "picking a full form finds a character that has its squeezed form" {
  (full, whole) =
    each(("水", "河"), ("人", "休"), ("手", "打"), ("食", "饺"), ("火", "点"), ("竹", "箱"))
  expect with_starter(picks: full).candidates().contains(whole)
}

// A squeezed form is named for its full form and its place, as in "water, left".
test "every squeezed form has its full form as its only part" {
  characters = linking.load("", file).dictionary.characters
  var squeezed = ""
  for form in characters.sorted_by(each => each.position) {
    (name, some("left" | "right" | "top" | "below")) = form.name().cut_text(", ") else continue
    expect form.part_ids().map(part => (characters[part].name(), characters[part].reading[..]))
      == [(name, form.reading[..])]
    squeezed.add(form.glyph)
  }

  expect squeezed == "亻氵扌饣灬⺮"
}

// Each part, and then the other characters that it's seen in, once for each time that it's there.
// This is written from the characters' shapes and not generated from starter.txt, so that a slip in
// either shows. A change to that file has to be made here too.
const sightings = """
  木:禾林林森森森杏呆困休本体李果村树相想箱霜枯椅架采和菜桔香秋
  口:杏呆枯椅架品品品回哭哭器器器器古叶吉舌占名加和问吗唱可奇哥哥歌歌胡吃茄桔咖咖糊点甜苦河湖
  人:欠亻休体歌从从众众众坐坐他们仙 水:氵酒汁淡河湖洋 火:灬炒烤点淡淡炎炎秋
  日:唱唱香明昌昌晶晶晶早草星时间 月:胡糊明朋朋湖 十:千枯古叶舌胡汁糊甜苦早草湖
  女:奶她好妈安 子:李好字 心:想思 手:扌打 目:相想箱霜 耳:闻 田:鱼果鲜男思苗 土:坐 山:仙 雨:霜
  米:粥粉糊 禾:和香秋 竹:⺮箱 食:饣饭饺饱 鱼:鲜 羊:鲜洋 马:吗妈 鸟:鸡鸭 虫:虾 犬:哭器 豕:家
  门:问们间闻 刀:粉盆分 弓:粥粥 皿:盆 酉:酒 力:架加茄咖男 大:犬椅哭器奇天尖 小:少炒尖
  一:鱼下本体虾鲜天 八:粉盆分 卜:下占虾点 千:舌甜 又:反对树饭鸡双双 寸:村对树时 丁:椅可奇哥哥歌歌打河
  士:吉桔 夕:名多多 欠:歌 甘:甜 甲:鸭 下:虾 少:炒 也:他她 乃:奶 乞:吃 反:饭 包:饱 交:饺 考:烤 生:星
  艹:菜茄苦草苗 宀:安字家 囗:困回 爫:采菜
  亻:休体他们仙 氵:酒汁淡河湖洋 扌:打 饣:饭饺饱 灬:点 ⺮:箱
  林:森 本:体 对:树 相:想箱霜 采:菜 古:枯胡糊苦湖 吉:桔 舌:甜 占:点 加:架茄咖 可:椅奇哥哥歌歌河
  奇:椅 哥:歌 胡:糊湖 从:众坐 昌:唱 早:草 分:粉盆 炎:淡
  """

// The characters that are judged to have no parts. One that's added whole has to be listed here.
const left_whole = "木口人水火日月女子心手目耳田土山雨米竹食羊马鸟虫豕门刀弓皿酉力大小一八卜十又寸丁士夕甘甲也乃乞包交考生艹宀囗爫"

test "picking a part, any number of times, lists just the characters that it's seen in so often" {
  known = linking.load("", file).dictionary
  everything = Search.new(known)
  var parts = ""
  for sighting in sightings.words() {
    (part, some(wholes)) = sighting.cut(':') else panic("{sighting} has no colon")
    parts.add(part)
    seen_in = (part + wholes).char_list()

    var search = copy everything
    for times in 1..=seen_in.size {
      expected = Set.of(seen_in.filter(whole => seen_in.count(other => other == whole) >= times))
      is_offered = search.add(id_of(known, part))
      listed = if is_offered { glyphs_of(known, search.candidates) } else { "" }
      expect (part, times, listed.char_list().sorted()) == (part, times, expected.keys().sorted())
      if not is_offered { break }
    }
  }

  expect glyphs_of(known, everything.palette).char_list().sorted() == parts.char_list().sorted()
}

test "no character is left without parts by oversight" {
  characters = linking.load("", file).dictionary.characters
  whole = characters.filter(each => each.parts.is_empty()).sorted_by(each => each.position)
  expect whole.map(each => each.glyph).join("") == left_whole
}

// Each immediate part that has this place, and then the characters that it has it in. Like the
// sightings, this is written from the shapes.
table seen_at(place: Place) -> Str {
  :left    => """
    木林村树相枯椅桔 亻休体他们仙 又对鸡双 口哭器器叶吗唱吃咖品 力加 禾和秋 哥歌 古胡 饣饭饺饱
    氵酒汁淡河湖洋 女奶她好妈 甲鸭 虫虾 弓粥 米粉糊 火炒烤 鱼鲜 舌甜 人从 日明时晶 月朋 扌打
    """
  :right   => """
    木林休 本体 寸村对时 对树 目相 古枯 奇椅 口品哭器器加和 十叶汁 马吗妈 昌唱 欠歌 月胡明朋 乞吃 反饭
    交饺 包饱 吉桔 加咖 酉酒 乃奶 鸟鸡鸭 下虾 弓粥 分粉 胡糊湖 少炒 考烤 羊鲜洋 甘甜 炎淡 人从 也他她
    门们 子好 日晶 又双 丁打 火秋 山仙 可河
    """
  :top     => """
    木森杏李 口呆品哭哭器器 田果男思 相想 ⺮箱 雨霜 加架 爫采 十古 士吉 千舌 卜占 夕名多 大奇 可哥
    艹菜茄苦草苗 占点 禾香 分盆 人众 从坐 宀安字家 日昌晶早星 一下天 小尖少 八分 火炎
    """
  :bottom  => """
    林森 口杏品品器器古吉舌占名 木呆果架采 子李字 心想思 相箱霜 犬哭 可奇哥 采菜 加茄 灬点 日香昌晶晶
    古苦 皿盆 从众 土坐 力男 女安 豕家 十早 早草 生星 大天尖 刀分 夕多 田苗 火炎 卜下 一鱼 人欠
    """
  :outside => "囗困回 门问间闻 丁可"
  :inside  => "木困 口回问可 日间 耳闻 又反"
}

test "every immediate part is in the places that it's seen in, and none is unknown" {
  characters = linking.load("", file).dictionary.characters
  for place in Place.all {
    var expected = List<Text>(), found = List<Text>()
    for sighting in seen_at(place).words() {
      glyphs = sighting.char_list()
      for whole in glyphs[1..] { expected.push("{glyphs[0]} in {whole}") }
    }

    for whole in characters {
      for part in whole.parts {
        expect part.placement != anywhere
        if part.placement.known_places().has(place) {
          found.push("{characters[part.id].glyph} in {whole.glyph}")
        }
      }
    }

    expect (place, found.sorted()) == (place, expected.sorted())
  }
}

// Each immediate part that's judged to have no place, and then its character. Any other would be
// hidden from someone who says where they see it.
const filling = "木禾 大犬 十千 人亻 水氵 手扌 食饣 火灬 竹⺮"
const overlaid = "木本 一本"
const in_the_middle = "田鱼 犬器 米粥"

test "no part is left without a place by oversight" {
  characters = linking.load("", file).dictionary.characters
  unplaced = characters.flat_map(whole => {
    whole.parts
      .filter(part => part.placement.known_places().is_empty())
      .map(part => characters[part.id].glyph + whole.glyph)
  })

  expect unplaced.sorted()
    == "{filling} {overlaid} {in_the_middle}".words().map(pair => "{pair}").sorted()
}
