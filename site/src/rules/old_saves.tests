// Games as players' browsers already hold them. Only moves are saved, so if one of these leads
// somewhere new, then a change to the rules, the tables or the seeds has changed players' games
// too. The answers were recorded from the first release that had each tale. Don't just record them
// again.
import ../testing/games { replayed }
import ./tale { Tale }
import ./things { Thing }
import ./volumes { Volume, named_volumes }

// The tales that have games below.
pub const sample_volumes: List<Volume> = named_volumes + [:numbered(9), :numbered(999)]

// A won game of each, written as testing/games.tests says.
pub table won_game(volume: Volume) -> Str {
  :coast_road        => "scooter >market lantern cheese >market boat >larkrise watch >market clock bicycle rope >green >ferry hoop >green >market >larkrise house"
  :six_grandchildren => "kite >ferry ladder fiddle >green >market >larkrise clock >market >chapel spyglass >market bicycle hoop >larkrise house"
  :farewell_supper   => "bucket >market scooter lantern beehive >larkrise watch >chapel whistle >green >green sock >market hoop >larkrise house"
  :sea_wind          => "goose >inn cheese boat pony >green >market >larkrise watch >market >green turnip >chapel hoop >larkrise house"
  :last_coach        => "goose >green ladder beehive bicycle >market >larkrise clock >market >green >green >ferry beehive >green >chapel spyglass hoop >larkrise house"
  :empty_handed      => "rope >ferry lantern >green >market fiddle >larkrise clock >market >green >ferry hoop >green >market >larkrise house"
  :bare_larder       => "turnip >inn barrow >green >chapel beehive >larkrise pony >market >green quilt hoop >market >larkrise house"
  :first_frost       => ">orchard turnip >green kite >chapel quilt >larkrise clock >market >green >ferry ladder >inn cow >green anvil >orchard hoop >green >market >larkrise house"
  :numbered(9)       => ">green >market scooter >chapel quilt bicycle >larkrise clock >market >market sock hoop >larkrise house"
  :numbered(999)     => ">chapel whistle scooter >green cheese boat >market >larkrise clock >chapel scooter candle >green >ferry hoop >green >market >larkrise house"
  :numbered(_)       => panic("no won game is written out for it")
}

// The same first two moves, and then a tour of the countryside that lasts until the snow.
pub fn lost_game(volume: Volume) -> Text {
  opening = won_game(volume).words().list()[..2].join(" ")
  tour = " >green >chapel >larkrise >market >forge >inn >ferry >mill >orchard >fold >orchard"
  opening + tour.repeat(4)
}

// The last turn, the number of scenes, and a letter for who has each thing at the end: "a" for you,
// "b" for the miller, and so on.
fn outcome(tale: Tale) -> Text {
  owners = Thing.all.map(thing => "{Char(u8(97 + Int(tale.now().owner_of(thing))))}")
  "{tale.now().turn} {tale.scenes.size} {owners.join("")}"
}

// Where no moves lead, and then the won game and the lost one.
fn outcomes(volume: Volume) -> List<Text> {
  games: List<Text> = ["", won_game(volume), lost_game(volume)]
  games.map(game => outcome(replayed(volume, game)))
}

test outcomes {
  :coast_road        => ["6 7 akjdbjlecmfihfbkldmgiehcgnn", "15 37 nehdbjbfdmhcilkklfcmnejggia", "48 72 leghbmfgdcajieimdfjhkklcbnn"]
  :six_grandchildren => ["6 7 achgjbfdcfekmkheglbiimjdnln", "14 31 nchidbfkmjekebhjglnimcgdfla", "48 71 bchejbjakgliefhclidmfgkdnmn"]
  :farewell_supper   => ["6 7 abjblffegcchidghkkdleimjmnn", "13 33 njibecdldcbfeghhnkgmkiljfma", "48 74 klcecadjefglihimbdgmhfbjknn"]
  :sea_wind          => ["6 7 aldkmjiehcjgbmfkhegiblfcdnn", "14 26 nldkljiehgjbemfkhbgicdfncma", "48 72 dgmmgefbkabclhkidcjleifhjnn"]
  :last_coach        => ["6 7 akbmihcghbfckjelldejdifmngn", "16 38 nkgmkedblfhccedhfbjnmilijga", "48 68 mbjkikfjeahccdehlbfdiglmngn"]
  :empty_handed      => ["6 7 aedjlmgcfjdgbiimbehkkfclnhn", "16 33 njedfbdcfghgmlijmenkkiclbha", "48 68 feglbfakcbmlejidgjhdkichnmn"]
  :bare_larder       => ["6 7 aeigfimebkhdfdgmbjllccjnhkn", "14 31 nehgecmldkibflfgnjbdkijmhca", "48 70 djggaebklkicfdfimeclhhjnbmn"]
  :first_frost       => ["6 7 aleblmdjedcfigfkmjkghbcinhn", "19 35 nkcbjmdlebckilfnmdfghgeijha", "48 63 djgmaidkebcjikfhbgflhcemnln"]
  :numbered(9)       => ["6 7 afbjmdebjckggikilmhhdlcenfn", "13 27 nfigmdcejbjgikkhbmhndlcelfa", "48 65 ajlhgmdfdgibckihbckjmleenfn"]
  :numbered(999)     => ["6 7 alhhdkccmdjflbgjfmiebeikngn", "16 33 njhmdiclcbhbldmjfeigngkkfea", "48 75 jahkbcbjdghfmldmlkfegciinen"]
}
