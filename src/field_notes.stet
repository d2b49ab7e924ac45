// What the player notices when she looks closely at a trace. A note may tell her nothing, but it
// never misleads her.
import ./chart { SiteKind }
import ./traces { Remains }

// Only the landmark itself has this note.
pub table telling(kind: SiteKind) -> Str? {
  :schoolhouse               => "Two doors side by side, and a row of coat pegs at waist height."
  :chapel                    => "One pointed window, and a yew tree leaning over the wall."
  :watermill                 => "A deep slot runs down one wall, still green with damp."
  :inn                       => "An empty iron bracket over the door, and a hatch to a cellar."
  :smithy                    => "The garden soil is black, and it keeps turning up horseshoes."
  :windmill                  => "Four brick footings on top make a cross. It's very breezy here."
  :lime_kiln                 => "The rabbits have dug out white dust and burnt stone."
  :well                      => "Perfectly round, with a curve of wet brick under the nettles."
  :great_oak                 => "Wide enough to dine on. You lose count at four hundred rings."
  :flagstaff or :signal_post => none
}

// Only something that was never a landmark has one of these.
pub table unrelated(remains: Remains) -> [Str; 2] {
  :barn    => [
    "Steel sheeting on a concrete floor. The maker has a website.",
    "Built for hay and never anything else. It has no windows at all.",
  ]
  :cottage => [
    "The date stone over the porch says 1987.",
    "The beams are painted on, and the garage is part of the house.",
  ]
  :ruin    => ["Poured concrete with gun slits: a pillbox.", "Cinder blocks. Somebody gave up on a pigsty."]
  :mound   => ["Old tires and black plastic poke out of the grass.", "It's the twelfth tee of a golf course."]
  :hollow  => ["A cattle pond, with a digger's tooth marks in the bank.", "A bomb crater, says the plaque."]
  :stump   => ["A poplar. You count thirty rings.", "A spruce, still sticky with resin."]
}

// Anything may have one of these.
pub table weathered(remains: Remains) -> [Str; 3] {
  :barn    => [
    "Old brick, patched so often that it could have been anything.",
    "Stacked to the rafters with straw. You can't see the walls.",
    "Stone walls under a new roof. The door is padlocked.",
  ]
  :cottage => [
    "Thick walls under fresh whitewash. Nobody is home.",
    "The wisteria hides whatever it used to be.",
    "The owner only moved in last spring. The dog knows no more.",
  ]
  :ruin    => [
    "Knee-high walls, lost in brambles.",
    "One gable, held up by its ivy.",
    "The good stone was carted off long ago.",
  ]
  :mound   => [
    "A grassy hump with a sheep on it.",
    "Plowed so often that it hardly shows.",
    "Covered in gorse, and keeping its secrets.",
  ]
  :hollow  => [
    "A damp dip, full of nettles.",
    "Choked with leaves and old fence wire.",
    "The frost lies longer here.",
  ]
  :stump   => [
    "Too rotten to count the rings.",
    "More moss than wood by now.",
    "Burnt out to a black shell.",
  ]
}
