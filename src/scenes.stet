// What there is to see when visitors come and go.
import ./visitors { Visitor }

pub table arrival(visitor: Visitor) -> Str {
  :postwoman => "The postwoman is at the door with a parcel. It needs signing for, and it's dripping."
  :vicar     => "The vicar happened to be passing. He doesn't want any tea, he says, looking at the pot."
  :neighbor  => "Mrs Tench from the cottages is at the door, with news of her knee."
  :boy       => "A small boy has climbed the fence, and is waving at the window with both arms. Amateur."
  :ganger    => "The ganger stamps in for his tea, bringing a good deal of the embankment with him."
  :inspector => "A bowler hat rises up the steps. The District Inspector would like to see the register."
  :farmer    => "Farmer Gudgeon squelches in. He wants a word about a cow, and what the 9:40 said to it."
}

pub table thanks(visitor: Visitor) -> Str {
  :postwoman => "The postwoman says it's the first signature she's had with suckers on."
  :vicar     => "The vicar drinks it, and says that we are all, in a very real sense, one body. There is a short, hard laugh from eight directions."
  :neighbor  => "Mrs Tench leaves much refreshed. The other knee will keep till next time."
  :boy       => "The small boy falls off the fence with joy, and decides on a career."
  :ganger    => "The ganger empties the mug in one, and says \"Ar.\" It's the most he has said this year."
  :inspector => "The Inspector initials the page. As in every other year, he notices nothing unusual about you."
  :farmer    => "Farmer Gudgeon accepts that the cow was partly to blame."
}

pub table departure(visitor: Visitor) -> Str {
  :postwoman => "The postwoman leaves a card to say that you were out. You watch her write it."
  :vicar     => "The vicar goes away dry. You will be in Sunday's sermon, thinly disguised as a squid."
  :neighbor  => "Mrs Tench goes off to tell the village that you've got very grand."
  :boy       => "The small boy lowers his arms, and decides that he prefers buses."
  :ganger    => "The ganger leaves without his tea, and without saying \"Ar.\""
  :inspector => "The Inspector writes something down, underlines it twice, and descends."
  :farmer    => "Farmer Gudgeon leaves. You will be hearing from the cow's solicitor."
}
