// The subjects that the robin writes about. A morning's subject is the player's first clue.
import ./keyboard { Letters }

pub table Theme | clue: Str {
  winter        | "Wintry things"
  kitchen       | "In the kitchen"
  animals       | "Animals"
  garden        | "In the garden"
  music         | "Music"
  seaside       | "By the sea"
  home          | "Around the house"
  sky           | "The night sky"
  fruit         | "Fruit and nuts"
  travel        | "Going places"
  tales         | "Fairy tales"
  birds         | "Birds"
}

pub fn Theme.words(self) -> List<Letters> {
  listed(self).words().list().filter_map(word => Letters.of(word))
}

// Each of these is in words.txt too.
fn listed(theme: Theme) -> Str {
  match theme {
    :winter => """
      snow cold sled coat wind wool frost chill scarf skate sleet slush drift flake storm polar
      igloo boots winter frozen icicle mitten shiver flurry shovel sleigh powder arctic freeze
      snowman glacier sweater blanket snowball blizzard snowfall thaw hail gust melt gloves
      fleece
      """
    :kitchen => """
      oven fork bowl dish sink cook bake whisk spoon knife plate apron stove ladle grill sieve
      toast broth butter kettle pepper cheese coffee noodle cookie teapot muffin waffle fridge
      grater napkin recipe saucer skillet toaster blender pancake pudding spatula pantry dinner
      supper
      """
    :animals => """
      wolf bear deer hare goat lynx mole frog otter moose sheep horse mouse tiger zebra camel
      llama panda badger beaver rabbit weasel donkey monkey walrus kitten ferret turtle lizard
      jaguar giraffe leopard raccoon hamster penguin gorilla buffalo cheetah squirrel hedgehog
      reindeer elephant
      """
    :garden => """
      rose seed weed rake leaf root soil fern tulip daisy hedge shrub thorn bloom petal poppy
      lilac spade carrot flower radish tomato turnip violet clover sprout trowel orchid garlic
      meadow willow cabbage blossom compost pumpkin lettuce trellis orchard parsley daffodil
      lavender seedling
      """
    :music => """
      song drum harp tune note band horn beat piano flute chord choir cello banjo tempo waltz
      opera organ violin guitar melody rhythm chorus ballad fiddle singer octave lyrics anthem
      encore cymbal trumpet harmony concert lullaby whistle bassoon ukulele trombone clarinet
      symphony keyboard
      """
    :seaside => """
      wave sand crab tide surf pier reef gull shell beach coral whale ocean cliff shark pearl
      squid yacht anchor island harbor oyster lagoon pebble sailor shrimp paddle bucket breeze
      voyage dolphin lobster seaweed mermaid octopus captain pelican seagull snorkel starfish
      seashell
      """
    :home => """
      door lamp sofa roof wall desk bath shelf chair table clock attic porch quilt couch broom
      stool floor window pillow mirror carpet candle drawer closet stairs cellar garage shower
      basket chimney curtain cushion bedroom ceiling hallway dresser cabinet bookcase mattress
      wardrobe armchair
      """
    :sky => """
      moon star mars glow dusk dawn dark comet orbit cloud venus lunar solar night dream earth
      light planet galaxy meteor rocket saturn nebula aurora crater cosmos shadow zodiac sunset
      eclipse jupiter neptune mercury gravity twinkle horizon shuttle asteroid midnight twilight
      universe crescent
      """
    :fruit => """
      pear plum lime kiwi date peel ripe apple grape lemon mango melon peach berry olive guava
      juice acorn banana cherry orange papaya walnut almond raisin quince peanut cashew citrus
      lychee pecan apricot coconut avocado currant rhubarb chestnut hazelnut mandarin mulberry
      """
    :travel => """
      road trip ship taxi boat tent port train hotel plane ferry route cabin canoe wagon guide
      atlas coach ticket bridge tunnel cruise subway camera engine safari travel hostel airport
      luggage journey compass station tourist railway bicycle holiday passport suitcase postcard
      backpack souvenir
      """
    :tales => """
      king wand wish tale hero maze frog witch giant crown queen magic troll spell fairy sword
      ghost quest castle dragon wizard knight prince potion goblin forest riddle legend pirate
      palace throne unicorn monster kingdom dungeon lantern slipper phoenix cottage princess
      treasure sorcerer
      """
    :birds => """
      wren crow dove swan hawk nest wing lark robin finch eagle heron goose raven stork crane
      quail perch falcon parrot pigeon magpie thrush turkey puffin cuckoo toucan canary osprey
      feather sparrow swallow peacock ostrich warbler kestrel rooster flamingo starling pheasant
      cardinal bluebird
      """
  }
}
