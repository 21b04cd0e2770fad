// What there is to see when a chore is done, when visitors come and go, and when a week ends.
import ./cabin { Chore }
import ./probation { Ending }
import ./visitors { Visitor }

// These follow an arm's name.
pub table success(chore: Chore) -> Str {
  :bell   => "taps out the reply, and the train is accepted."
  :gates  => "heaves the gates shut across the lane, and keeps hold."
  :points => "throws the points over with a clank, and keeps hold."
  :signal => "pulls the signal clear, and keeps hold."
  :token  => "leans out, and swaps tokens with the driver."
  :wave   => "waves the flag for all it's worth."
  :chat   => "curls round the doorpost, and nods in the right places."
  :sign   => "signs, on behalf of all concerned."
  :show   => "holds the register open at a clean page."
  :serve  => "pours the last of the pot, and hands it out."
  :mop    => "mops the floor."
  :fill   => "fills the kettle."
  :wash   => "washes the mug."
  :brew   => "makes the tea. You have a cup, and there's one left in the pot."
  :stoke  => "shovels on coal until the stove glows."
  :feed   => "serves the sardines. The cat withdraws to her basket."
  :log    => "brings the register up to date."
}

pub table mishap(chore: Chore) -> Str {
  :bell                        => "hammers out what turns out to be the code for \"cow on line\"."
  :gates or :points or :signal => "hauls with great feeling on the broom, which is next to the lever."
  :token                       => "holds out the token, and is too excited to let go of it."
  :wave                        => "waves so hard as to end up rolled in the flag."
  :chat                        => "asks after the family, and somehow gets on to the Tolpuddle Martyrs."
  :sign                        => "signs the door frame."
  :show                        => "presents the register upside down, and stuck shut."
  :serve                       => "serves the tea to the doormat."
  :mop                         => "moves the puddle slightly to the left."
  :fill                        => "fills everything but the kettle."
  :wash                        => "washes the soap."
  :brew                        => "pours the whole kettle just beside the pot."
  :stoke                       => "puts the coal on top of the stove."
  :feed                        => "offers the tin unopened. The cat looks at it, and then at you."
  :log                         => "gets as far as the date, and trails off down the page."
}

pub table arrival(visitor: Visitor) -> Str {
  :postwoman => "The postwoman is at the door with a parcel. It needs signing for, and it's dripping."
  :vicar     => "The vicar happened to be passing. He doesn't want any tea, he says, looking at the pot."
  :neighbor  => "Mrs Tench from the cottages is at the door, with news of her knee."
  :boy       => "A small boy has climbed the fence, and is waving at the window with both arms. Amateur."
  :ganger    => "The ganger stamps in for his tea, bringing a good deal of the embankment with him."
  :inspector => "A bowler hat rises up the steps. The District Inspector would like to see the register."
  :farmer    => "Farmer Gudgeon squelches in. He wants a word about a cow, and what the night goods said to it."
}

pub table thanks(visitor: Visitor) -> Str {
  :postwoman => "The postwoman says it's the first signature she's had with suckers on. The parcel has two shrimps in it."
  :vicar     => "The vicar drinks it, and says that we are all, in a very real sense, one body. There is a short, hard laugh from eight directions."
  :neighbor  => "Mrs Tench leaves you a shrimp for listening. The other knee will keep till next time."
  :boy       => "The small boy falls off the fence with joy, and decides on a career."
  :ganger    => "The ganger empties the mug in one, and says \"Ar.\" It's the most he has said this year."
  :inspector => "The Inspector initials the page. As in every other year, he notices nothing unusual about you."
  :farmer    => "Farmer Gudgeon accepts that the cow was partly to blame."
}

pub table departure(visitor: Visitor) -> Str {
  :postwoman => "The postwoman leaves a card to say that you were out. You watch her write it."
  :vicar     => "The vicar goes away dry. You will be in Sunday's sermon, thinly disguised as a squid."
  :neighbor  => "Mrs Tench goes off to tell the village that you've got very grand."
  :boy       => "The small boy lowers his arms, and decides that he prefers buses."
  :ganger    => "The ganger leaves without his tea, and without saying \"Ar.\""
  :inspector => "The Inspector writes something down, underlines it twice, and descends."
  :farmer    => "Farmer Gudgeon leaves. You will be hearing from the cow's solicitor."
}

pub table closing(ending: Ending) -> Str {
  :confirmed => "The post is yours. District Office sends down a signalman's cap, and eight arms put it on you, with hardly any pushing."
  :respected => "District Office sends a letter of commendation and a seed cake. Nobody will open the letter."
  :liked     => "District Office regrets. The arms read the telegram, use it to light the stove, and gather round."
  :neither   => "District Office sends a telegram that says only STOP. The cat moves in with Mrs Tench."
}
