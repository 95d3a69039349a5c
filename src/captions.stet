// What the engineer has to say about each stop. A slash starts a new line, and a bar separates
// remarks to choose from.
import random { Rng }
import ./commute { Visit }
import ./lettering
import ./scenes { Episode }

table remarks(episode: Episode) -> Str {
  :home       => "LEAVES HOME/FULLY WOUND|SETS OFF IN/GOOD TIME|FORECAST/SAID CLOUD"
  :lamppost   => "BREATHES IN|IMPERSONATES/LAMPPOST|FITS, WITHIN/TOLERANCE"
  :ladder     => "LADDER PROVES/MOSTLY HOLES|RISKS BAD LUCK./RECEIVES IT|KEEPS IN STEP/WITH RUNG"
  :van        => "WAITS BY VAN./VAN LOOKS/PERMANENT|WAITS BY VAN./HEARS ENGINE|WAITS BY VAN./THINGS ARE/GOING WELL"
  :kerb       => "ACROSS,/ABRIDGED|CROSSING/COMPLETE|MAJORITY/REMAINS/IN ROAD"
  :overtaking => "IS OVERTAKEN/BY OWN HEAD|HEAD GOES ON/TO THE MEETING|STOPS SHORT./HEAD DOES NOT"
  :office     => "SOMETHING ARRIVES|SOMETHING SIGNS IN|SOMETHING REPORTS"
  :tree       => "CONSIDERS WORKING/FROM TREE|RECOGNISES A/RELATIVE OF/HIS LEFT ARM"
  :hoarding   => "READS/HOARDING|IS NOT TIRED/OF WINTER"
  :giraffe    => "GIRAFFE/(EXISTING)|GIRAFFE NOT ON/ORIGINAL SURVEY"
  :glass      => "SHELTERS BEHIND/SHEET OF GLASS|GLASS DOES NOT/PERFORM AS HOPED"
  :balloons   => "FEIGNS INTEREST/IN BALLOONS|ASKS PRICE OF/EACH BALLOON"
  :phone_box  => "RINGS TO SAY HE/MAY BE RUNNING|IS PUT/ON HOLD"
  :pillar_box => "CONSIDERS POSTING/THE REMAINDER|NOW QUALIFIES AS/A SMALL PARCEL"
  :dog        => "DOG TAKES AN/INTEREST IN ARMS|SHADE IS LONG, LOW/AND BREATHING"
  :parasol    => "IS ASKED FOR/IN A DRINK|DECLINES/THE SOUP"
  :newspaper  => "READS OWN/OBITUARY|CHECKS/FORECAST"
  :salt_bin   => "READS LABEL./DOES NOT LINGER|SHADE OF/LAST RESORT"
  :hedge      => "ENVIES TOPIARY|MEETS FORMER/COLLEAGUE"
}

pub fn choose(visit: Visit, edit rng: Rng) -> Text {
  if visit.pose.stance is :misassembled { return "REASSEMBLED IN/WRONG ORDER" }

  remark = scenes.pick(edit rng, remarks(visit.stop.episode).split('|').map(text => "{text}"))
  if visit.stop.episode is not :office { return remark }
  if visit.pose.headgear is :pigeon { "{remark}/UNDER A PIGEON" } else { "{remark}/UNDER A HAT" }
}

test "every remark can be lettered, and is short enough to find room for" {
  for remark in remarks(each(Episode.all)).split('|') {
    expect remark.split('/').all(row => 0 < lettering.width(row, 3.3) < 56)
  }
}
