import ./facts { Fact }
import ./reply { Remark, Reply }

// Her life from the parting on, with these changes in each year after it.
fn years_with(changes: [List<Fact>]) -> List<Life> {
  var life = Life.at_parting(), years: List<Life> = [Life.at_parting()]
  for facts in changes {
    for fact in facts { life.become(fact) }
    years.push(life)
  }

  years
}

fn told(remarks: List<Remark>) -> Picture {
  Picture.at_parting().after(Reply { year: 1961, openness: :warm, remarks, seat: none, rim: none })
}

test "nothing is on her mind while your picture is right" {
  expect on_her_mind(years_with([]), told([])) is none
  expect on_her_mind(years_with([[:villa]]), told([:tells(:villa, :asked)])) is none
}

test "the latest change that you've missed is on her mind, even a secret one" {
  years = years_with([[:tea_bowls], [:homesick], []])
  expect on_her_mind(years, told([])) == :homecoming
  expect on_her_mind(years, told([:tells(:homesick, :asked)])) == :bowls
}

test "a tie goes to the first in your picture" {
  expect on_her_mind(years_with([[:homesick, :cropped, :courting]]), told([])) == :heart
}

test "a fact that has come back is on her mind only if you have it struck out" {
  years = years_with([[:celadon], [:villa], [:honey]])
  expect on_her_mind(years, told([])) == :house
  expect on_her_mind(years, told([:denies(:honey)])) == :glaze
}

test "the size of her bowls isn't a subject" {
  var years = years_with([[]])
  years[1].rim = 175
  expect on_her_mind(years, told([])) is none
}
