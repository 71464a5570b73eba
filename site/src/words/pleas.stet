// What people say about their troubles, and what they do about them.
import ../rules/troubles { Trouble }

pub table plea(trouble: Trouble) -> Str {
  :lost_cog          => "The mill has shed a cog, and the whole parish is waiting for flour."
  :rats              => "Rats in the grain loft, bold as bishops. They want a good fright."
  :jammed_sluice     => "My hat's stuck in the sluice, out of reach, and the pond is rising."
  :wheel_to_draw     => "The squire wants a wheel by Friday, and I can't draw a circle."
  :rusted_trough     => "My trough has rusted through. Hot iron, and nowhere to quench it!"
  :hungry_apprentice => "My apprentice has downed tools until he gets a better dinner."
  :open_barrel       => "The big barrel has a hole in its end, and the wasps are moving in."
  :broken_press      => "The press has snapped. I've tried sitting on the apples, but it's slow."
  :high_apples       => "The best apples are at the very top, and I am not a climbing shape."
  :fog               => "There's fog on the river. Twice today I've landed where I set out."
  :leak              => "The ferry has sprung a leak, and I can't go on bailing with my hat."
  :lost_anchor       => "I threw out the anchor, and then remembered that I'd untied it."
  :cracked_bell      => "The bell has cracked, and my flock is using it as an excuse."
  :dull_sermon       => "Last Sunday everybody slept through my sermon. So did I."
  :missing_halo      => "The pageant is nearly upon us, and the archangel has no halo."
  :coach_party       => "Eleven for supper off the coach, and one onion in the house."
  :rained_in         => "My guests have run out of talk, and have started on politics."
  :cold_judge        => "There's a judge in my best bed, and he says that his feet are cold."
  :orphan_lamb       => "I've a late lamb with no mother, and it's shivering fit to rattle."
  :runaway_ram       => "The ram's off down the coast road, and he has a mile's start."
  :lonely_hill       => "I've told the sheep all my jokes. It's awfully quiet up there."
  :lost_cake_tin     => "I've lost my cake tin, and the bride won't hear of a square one."
  :flat_dough        => "It's so cold in the bakehouse that the dough won't get up."
  :late_cake         => "There's a birthday four miles off, and the cake's still here."
  :wet_playtime      => "Nineteen children and a wet playtime. I fear for the furniture."
  :unruly_class      => "I've lost my voice, and the class has found theirs."
  :cat_on_roof       => "The school cat is on the roof, and nobody will do any sums."
  :flapping_stall    => "One more gust, and my stall will be trading in the next county."
  :no_customers      => "Folk walk straight past my stall. It wants something to catch the eye."
  :split_pack        => "My pack has split. You can follow my round by the buttons."
  :stale_act         => "They've all seen my act. The children join in with the mistakes."
  :tightrope         => "I'm billed to walk the wire, and I've nothing to balance with."
  :dog_on_strike     => "My performing dog won't perform. He says that it's about pay."
  :baby_coming       => "Twins on the way at the far farm, and my horse is lame."
  :dark_throat       => "The sexton has swallowed something, and it's too dark to see what."
  :squashed_model    => "I'm to lecture on the eyeball, and have sat on my model."
  :woken_baby        => "One toot, and I've woken next door's baby. It won't be comforted."
  :curtains_alight   => "I stood a candle by the curtains. Water! Something to carry water!"
  :kite_in_elm       => "The first time that I flew a kite, it carried my wig up the elm."
  :goose_siege       => "That goose has taught the others. They won't let me by without a bribe."
  :mice              => "Word of the cheese has reached the mice. They need scaring off."
  :broken_window     => "I turned round with a ladder, and now the round window is a round hole."
  :swarm             => "Half the bees have swarmed, and I've nothing to gather them in."
  :ditch_in_dark     => "I bicycled into a ditch, and my keys are still down there in the dark."
  :drifting_boat     => "Nobody told me that a boat wanders off unless it's tied to something."
  :eaten_blanket     => "The cow has eaten my blanket, and there's frost on the way."
  :bolted_gate       => "The pony has shown every beast in the lane how to open my gate."
  :lost_pendulum     => "The clock's bob rolled away, and it's been teatime ever since."
  :road_to_coast     => "I mean to live by the sea, but it's ninety miles, and I won't walk."
  :sea_wind          => "I mean to live by the sea, but not until I can face that bitter wind."
  :grandchildren     => "I'm to live with six grandchildren, and daren't arrive empty-handed."
  :farewell_supper   => "I can't leave without giving a farewell supper, and the larder's bare."
  :homesick          => "While packing, I found a sketch of myself at six, with a red hoop. Your hoop! I lost it seventy years ago. Bring it back, and the house is yours."
}

// Each follows a person's name, and has a star where the thing goes.
pub table cure(trouble: Trouble) -> Str {
  :lost_cog          => "fitted * where the cog had been, and the mill ground on"
  :rats              => "frightened the rats into the next parish with *"
  :jammed_sluice     => "fished his hat out of the sluice with *"
  :wheel_to_draw     => "drew round *, and made the squire a perfect wheel"
  :rusted_trough     => "quenched her iron in *, with a tremendous hiss"
  :hungry_apprentice => "got a dinner out of *, and the apprentice back to work"
  :open_barrel       => "stopped the barrel with *, to the fury of the wasps"
  :broken_press      => "dropped * on the apples, and the cider ran"
  :high_apples       => "brought the top apples down with *"
  :fog               => "hung * at the landing, and steered by its gleam"
  :leak              => "bailed out the ferry with *"
  :lost_anchor       => "moored the ferry to *"
  :cracked_bell      => "called the parish to prayer with *"
  :dull_sermon       => "worked * into his sermon, and nobody slept a wink"
  :missing_halo      => "balanced * over the archangel's head"
  :coach_party       => "got eleven suppers out of *"
  :rained_in         => "brought out *, and there was no more politics"
  :cold_judge        => "tucked * in with the judge"
  :orphan_lamb       => "settled the lamb beside *, and it slept"
  :runaway_ram       => "overtook the ram on *"
  :lonely_hill       => "passed a happy afternoon with *, and so did the sheep"
  :lost_cake_tin     => "shaped the wedding cake round *"
  :flat_dough        => "stood the dough by *, and up it got"
  :late_cake         => "delivered the cake on *, with the candles still alight"
  :wet_playtime      => "kept nineteen children out of mischief with *"
  :unruly_class      => "called the class to order with *"
  :cat_on_roof       => "got the cat down with *, and was scratched for it"
  :flapping_stall    => "weighted his stall down with *"
  :no_customers      => "put * where it caught the sun, and sold out by noon"
  :split_pack        => "gathered all his buttons into *"
  :stale_act         => "put * in the act, and brought the house down"
  :tightrope         => "crossed the wire holding *, to gasps"
  :dog_on_strike     => "offered the dog a share in *, and the strike was off"
  :baby_coming       => "raced to the far farm on *, and beat the twins to it"
  :dark_throat       => "peered down the sexton by the gleam of *, and found a thimble"
  :squashed_model    => "lectured on the eyeball with *, to warm applause"
  :woken_baby        => "showed the baby *, and it gurgled"
  :curtains_alight   => "carried water in *, and saved most of the curtains"
  :kite_in_elm       => "got the wig out of the elm with *"
  :goose_siege       => "bought off the geese with *"
  :mice              => "routed the mice with *"
  :broken_window     => "stopped up the round window with *"
  :swarm             => "coaxed the swarm into *"
  :ditch_in_dark     => "found the keys by the gleam of *"
  :drifting_boat     => "put an end to the drifting with *"
  :eaten_blanket     => "slept snug beside *"
  :bolted_gate       => "kept the gate shut with *"
  :lost_pendulum     => "made a pendulum of *, and time went on"
  :road_to_coast     => "tried * round the duck pond, and began to pack"
  :sea_wind          => "felt ready for any wind with *, and began to pack"
  :grandchildren     => "wrapped up * for the grandchildren, and began to pack"
  :farewell_supper   => "got a fine supper out of *, and began to pack"
  :homesick          => "bowled * down the hill towards the sea, and never looked back"
}
