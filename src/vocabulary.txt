# The engraver's words. A line is "KIND: words" or "KIND THEME: words".
#
# KIND is noun, verb, transitive or intransitive, whose regular forms are added, or else a Class
# from senses.stet. An irregular plural or past follows a slash, as in man/men and run/ran.
#
# The order matters. A seed gives each word its whim by its position here (draw_whims in
# search.stet), and position also breaks ties. So moving, adding or removing a word changes seeded
# games, including those in sittings/ and README.md.

article: a an
determiner: the no my our your his her its some any this that
numeral: two three four five six seven eight nine ten eleven few all many these those most more
article: one each every
i: I
we: we you they ye
he: he she it
me: me us you them him her it ye thee all none
am: am was
copula: is was isn't
are: are were
subject_is: I'm it's he's she's we're you're
modal: can may must will shall did might could would don't won't can't
subject_modal: I'll I'd we'll we'd he'd she'd he'll let's
negation: not never
conjunction: and but or nor so yet as if for lest till
preposition: at in on to of for by from with into onto upon over under near past off up down as
preposition: amid among atop above below after before like till via per beside across along unto
adverb: now here there too ever again away on in up down out off so yet still once twice soon well
adverb: aside alone afar ago anon aloft abroad ahead apart ashore astray awry asleep around today
adverb: often also even only nigh late anew alike aloud sadly madly badly idly slyly gladly wryly
adverb: oddly daily evenly lazily merrily warily tonight forever indeed enough above below home
cry: O oh ah eh ha ho aha alas lo no yes nay yea aye hey hi wow tut hush hark amen ugh oops ahoy
cry: hello bah huh yo aw ow egad nah yep hmm adieu ciao bravo well behold

name person: Ada Adam Al Alan Amos Amy Ana Anna Ann Ari Asa Ava Avis Ben Bob Cain Carl Cato Cleo
name person: Cora Dan Dana Deb Del Delia Dennis Di Diana Dora Don Ed Edna Edward Eli Ella Ellen
name person: Elsa Emil Emily Emma Enid Enoch Eric Erin Eros Esau Ethel Eva Evan Eve Ezra Flo Gus
name person: Hal Hannah Helen Hera Hugh Hugo Ian Ida Igor Ike Ina Ira Iris Irma Isaac Isis Ivan
name person: Jo Joe Kay Ken Kim Lana Leah Lee Lena Leo Leon Les Levi Lew Liam Lil Lisa Liz Lois
name person: Lola Lon Lou Luc Lulu Lyle Mac Mae Marc Marge Max Meg Mel Mia Mimi Mona Nan Naomi
name person: Nat Ned Neil Nell Nero Nina Noah Noel Nora Norma Odin Olaf Olga Omar Oscar Otis Otto
name person: Pam Pat Peg Plato Ra Rae Ray Reg Rex Rita Rob Ron Rosa Roy Ruth Sal Sam Sara Sarah
name person: Satan Seth Sid Simon Stan Stella Sue Syd Ted Tess Theo Thor Tim Tina Tod Tom Una Uma
name person: Ulf Uri Val Vera Vic Viv Walt Wes Yves Zeus Zoe God Dad Mom Mum Ma Pa Mama Papa
name person: Madam Sir Sis Nana Santa Caesar Isabel Edgar Elias Ulysses Aesop Eileen Lyra Sylvia
name place: Eden Rome Troy Elba Asia Iran Oslo Ohio Utah Peru Cuba Mali Bali Togo Laos Lima Reno
name place: Rio Panama Siam Oman Niagara Sahara Nevada Tulsa Tibet Nepal Egypt Italy Paris Cairo
name place: Mars Venus Saturn Etna Erie Hades Camelot Canada Aruba Iowa Omaha Naples Sparta Ur

noun person: man/men woman/women child/children boy girl lad lass maid dame lady lord king queen
noun person: tsar czar emir rajah earl duke sir dad mom mum son sister brother mother father aunt
noun person: uncle niece wife/wives bride groom widow twin tot baby kid pal foe ally friend enemy
noun person: nun monk abbot pope priest rabbi deacon saint sinner seer sage oracle pagan martyr
noun person: poet bard diva actor artist author editor tutor pupil scribe engraver mason smith
noun person: baker cook tailor sailor miner pilot rider diner nomad rover hermit miser liar fool
noun person: dolt oaf nerd snob sot cad rogue thief/thieves spy cop rebel rival hero/heroes idiot
noun person: devil demon god deity angel ogre elf/elves imp gnome giant troll witch ghost siren
noun person: knight soldier senator mayor judge nurse doctor dean host guest lover owner user heir
noun person: slave master elder yogi guru guy gal chap fan duo trio mob gang army navy crew tribe
noun person: nymph sultan sheik tenor alto drawer player teacher farmer pirate wizard clown chef
noun person: rotter dunce ruler usher envoy agent aide idol loser sleuth warden mortal satyr namer
noun beast: rat cat dog bat pig hog sow cow ox/oxen ram ewe lamb goat nag mare foal colt pony mule
noun beast: ass horse camel llama yak gnu emu elk stag doe deer/deer hare fox wolf/wolves bear lion
noun beast: tiger puma panda ape lemur otter seal mole mouse/mice pup cur pug pet animal beast
noun beast: bird owl hen cock duck goose/geese swan crow raven wren lark tern loon gull dove eagle
noun beast: heron egret ibis robin hawk rook eel cod/cod carp tuna trout/trout bass/bass fish/fish
noun beast: gar ray crab clam whale shark orca snail slug worm asp boa cobra adder viper snake
noun beast: toad frog newt gecko dragon ant bee wasp gnat moth fly flea nit tick mite spider zebra
noun beast: sheep/sheep calf/calves bull boar rabbit monkey kitten mutt dodo koala hyena sloth roc
noun food: bun nut egg pie tart cake loaf/loaves yam pea bean fig date plum pear apple lemon melon
noun food: lime banana grape olive onion leek taco tomato/tomatoes potato/potatoes oat meal snack
noun food: dessert salad stew roll wafer pecan peach berry cherry orange feast supper dinner sip
mass food: bread milk tea ale beer lager wine rum gin cider soda cola cocoa coffee water ham meat
mass food: veal beef pork lard suet jam honey sugar salt rice corn soup broth tofu feta edam cheese
mass food: butter cream pasta sushi salami lasagna mead nog grog sake tonic food fruit ragu naan
noun plant: tree elm oak ash fir yew pine palm cedar maple aspen alder rose lily iris tulip aster
noun plant: daisy pansy poppy lilac lotus reed fern vine weed herb leaf/leaves bud petal stem root
noun plant: seed pod log twig thorn flower garden lawn grove forest sprig bush hedge spud
mass plant: moss ivy hay straw grass sod sap wood timber bark myrrh aloe yarrow mint hemp
noun sky: star sun moon planet comet sky cloud storm gale wind dawn day night noon eve year hour
noun sky: era eon age week month morning evening winter summer spring shadow flame ember spark orb
noun sky: nova halo rainbow sunset season minute moment
mass sky: time rain snow sleet hail fog mist dew frost ice air fire light heat smoke steam dusk
mass sky: thunder ether gas smog neon heaven weather
noun place: sea ocean lake pool pond river canal bay cove gulf isle island reef shore tide wave
noun place: hill dale dell vale glen moor bog fen marsh mesa dune cave pit mine well spa oasis/oases
noun place: field meadow desert mountain valley road lane path trail street avenue way bridge dam
noun place: town city village land world realm state nation home house hut den lair nest cabin
noun place: barn mill inn pub bar cafe hotel motel shop mall school lab gym zoo park yard farm
noun place: castle tower fort temple church abbey altar tomb grave arena stage room hall attic
noun place: cellar door gate wall roof floor stair step window ramp port dock pier camp depot spot
noun place: site area gap hole rut edge rim end top side middle level slope ridge tor igloo villa
mass place: earth sand mud clay dirt dust soil stone rock lava tar oil ore coal slate hell space
noun tool: pot pan lid cup mug jug jar urn vat tub bowl dish plate spoon fork knife/knives ladle
noun tool: tray oven stove lamp candle torch bed cot sofa table desk stool seat chair mat rug mop
noun tool: bag sack box bin can keg cask case net trap snare rope cord knot loop spool reel pin
noun tool: peg nail tack rod pole bar rail lever gear cog wheel rotor motor pump tool awl axe saw
noun tool: hoe rake spade anvil chisel hammer drill file key lock bell gong drum tuba oboe harp
noun tool: lute lyre horn organ piano viola reed gun sword spear dart arrow bow bomb club shield
noun tool: car cab bus van cart tram train sled boat ship ark kayak canoe raft yacht oar sail mast
noun tool: keel hat cap robe gown coat cape toga sari veil belt strap boot shoe sock glove tie bib
noun tool: rag tag flag map ball bat top toy doll kite mirror clock dial radar radio camera tap
noun tool: part item unit bit slab tile brick pipe tube wire stick staff wand pad pen nib pill
noun tool: drawer tent cage sieve comb brush pail strop prop spar tab stub wad lug computer phone
mass tool: wool silk satin denim linen nylon yarn lace soap wax ink paper glass iron steel tin lead
noun treasure: gem opal ruby pearl ring crown tiara coin dime cent dollar ducat medal prize gift
noun treasure: reward wage fee debt tax toll tip loan sum price jewel relic trophy asset bid deed
mass treasure: gold silver jade amber onyx money cash loot wealth pay rent profit
noun body: eye ear nose lip mouth tooth/teeth gum tongue jaw chin brow face head neck arm hand
noun body: finger thumb fist leg knee shin foot/feet toe heel hip rib back gut liver heart lung
noun body: bone skull brain nerve vein navel lap tail paw wing fin mane snout maw body scar wart
noun body: tear smile grin nap yawn sore wound pore beard
mass body: blood hair skin fur flesh sweat breath sleep pain
noun word: word name note letter book page tome poem ode verse sonnet song hymn psalm aria opera
noun word: tune tale saga story myth fable epic drama play pun joke gag riddle lie vow oath prayer
noun word: law rule edict tenet motto memo sign omen symbol emblem line list text title term noun
noun word: verb menu diary number sum cry sob sigh moan roar yell call voice sound noise echo/echoes
noun word: tone refrain rhyme secret answer question lesson sermon decree rumor palindrome
mass word: music art news lore prose dogma Latin Greek talk jazz silence
noun notion: plan idea dream hope wish fear doubt mood soul mind spirit life/lives fate sin vice
noun notion: virtue error flaw fault crime war battle raid duel game race sport task job aim goal
noun notion: deal test trial cause reason motive need use loss risk rite fad whim ego trick ruse
noun notion: plot start stop turn trip tour visit party gala union action notion thing way sort
noun notion: type model form order system method norm role rate ratio pace peril ordeal marvel
mass notion: love hate evil good joy woe grief sorrow anger ire rage envy pride greed lust zeal
mass notion: awe dread doom death peace mercy pity grace faith truth honor glory fame shame luck
mass notion: power might wit wisdom sense folly fun ease rest work toil labor stress chaos decay
mass notion: youth beauty nature magic karma yoga ennui malice murder liberty freedom sleep help

transitive harm: stab/stabbed slap/slapped hit/hit rap/rapped bite/bit slay/slew kill maim mar/marred
transitive harm: ruin rob/robbed ban/banned bar/barred damn curse hate revile snub/snubbed spurn
transitive harm: flog/flogged lash whip/whipped ram/rammed nip/nipped gnaw tear/tore rip/ripped
transitive harm: cut/cut break/broke smash crush sever erase delete raze sack trap/trapped snare
transitive harm: nab/nabbed net/netted bag/bagged rebut/rebutted repel/repelled defy deny mock
transitive harm: vex irk rile tease dupe fool gag/gagged doom murder harass stun/stunned zap/zapped
transitive harm: pelt bomb drown bury spoil sap/sapped stress evict resist oppose blame sue maul
verb harm: fight/fought burn kick strike/struck snap/snapped nag/nagged steal/stole attack sting/stung
intransitive harm: sin/sinned err rage war/warred rot/rotted die fail lie rebel/rebelled riot sulk
intransitive motion: go/went come/came rise/rose fall/fell flow drift roam rove wander stray amble
intransitive motion: trot/trotted hop/hopped leap jump step/stepped strut/strutted creep/crept
intransitive motion: swim/swam dive wade soar glide slip/slipped slide/slid reel dart dash ebb
intransitive motion: arrive emerge elope travel march stroll gad/gadded lope plod/plodded skate
verb motion: run/ran walk ride/rode fly/flew sail row race move turn spin/spun roll flee/fled pass
verb motion: leave/left enter climb cross follow lead/led drive/drove stir/stirred tip/tipped dance
verb motion: drop/dropped dip/dipped sink/sank flap/flapped wag/wagged wave swing/swung start return
transitive motion: pull push drag/dragged tow tug/tugged lug/lugged lift raise toss throw/threw
transitive motion: lob/lobbed carry bring/brought send/sent deliver chase evade elude reverse visit
verb sense: see/saw hear/heard watch know/knew feel/felt think/thought learn read/read smell
verb sense: taste notice remember forget/forgot guess dream care mind doubt believe
transitive sense: eye spot/spotted spy note find/found seek/sought meet/met scan/scanned view
transitive sense: sense test rate deem regard ogle heed fear dread miss need want detect
intransitive sense: wonder look peep peer stare gaze gape listen muse ponder wake/woke nod/nodded blink wink
verb speech: sing/sang speak/spoke tell/told call ask answer cry yell hum/hummed chant preach write/wrote
verb speech: beg/begged swear/swore spell recite repeat whisper refer/referred rhyme teach/taught
transitive speech: say/said name utter cite dub/dubbed hail greet warn urge order summon edit
transitive speech: bless praise laud deify thank admit/admitted emit/emitted reveal sign state pen/penned
intransitive speech: talk pray sob/sobbed weep/wept sigh moan groan wail roar howl bark yap/yapped
intransitive speech: moo mew purr coo hiss toot laugh smile grin/grinned rant rave gab/gabbed snore
transitive craft: make/made build/built carve etch engrave mold forge mend repair fix tie knit/knitted
transitive craft: sew weave/wove dye tan/tanned oil wet/wetted wash mop/mopped wipe rub/rubbed
transitive craft: pot/potted pin/pinned nail peg/pegged tag/tagged tap/tapped pat/patted dab/dabbed
transitive craft: set/set lay/laid put/put fill refill pack wrap/wrapped strap/strapped lace lock
transitive craft: use do/did redo/redid undo/undid add mix map/mapped plan/planned devise level
transitive craft: tame rear tend till reap mow plant peel pare slice dice ice top/topped cap/capped
verb craft: draw/drew paint bake cook boil brew dig/dug sow work open close shut/shut play grow/grew
verb craft: try help act begin/began end stop/stopped melt hunt fish drill knot/knotted
transitive gift: give/gave take/took get/got have/had keep/kept hold/held own owe lend/lent buy/bought
transitive gift: sell/sold repay/repaid reward offer share spare save earn gain grab/grabbed borrow
transitive gift: trade swap/swapped hire rent let/let wear/wore don/donned hoard claim allot/allotted
verb gift: pay/paid win/won lose/lost eat/ate drink/drank sip/sipped feed/fed serve bet/bet deal/dealt
transitive love: love like adore admire revere honor kiss hug/hugged wed/wedded woo marry date pet/petted
transitive love: trust obey aid heal cure nurse pity pardon forgive/forgave guard free enjoy please
transitive love: amuse elate revive desire prefer/preferred crown esteem embrace console
intransitive rest: live sit/sat stand/stood stay wait rest sleep/slept nap/napped doze idle loll
intransitive rest: dwell abide remain exist age fade wane wilt sag/sagged nest dine sup/supped fast
intransitive rest: shine/shone glow gleam bloom reign rule kneel/knelt bow agree relax repent atone

adjective: red tan blue green gray black white pink golden pale dark dim drab bright vivid rosy
adjective: big small tall tiny wee vast long short wide deep high low fat thin slim lean flat round
adjective: old new young aged late early elder modern ancient eternal final last first next past
adjective: good bad evil vile mad sad glad happy merry gay sane wise dumb daft silly witty smart
adjective: hot cold warm cool icy wet dry damp arid raw ripe stale sour sweet tart bitter salty
adjective: odd even rare real true false pure holy sacred divine regal royal noble civic civil
adjective: live dead alive ill sick sore lame numb weak strong able fit tired weary stressed idle
adjective: kind mean rude nice fine fair cruel stern meek mild wild tame bold brave shy timid sly
adjective: rich poor dear cheap free lost safe open bare nude naked empty full hollow solid level
adjective: loud quiet mute silent soft hard dull keen sharp fast slow swift eager avid rapid tense
adjective: proud vain smug lazy busy tidy neat clean dirty ugly lovely lonely angry irate livid
adjective: solemn grim grave somber eerie weird strange secret hidden lone sole main prime top
adjective: moral mortal fatal naive loyal legal lunar solar polar naval rural urban Roman alien
adjective: redder sadder madder older wiser better best worse great grand little heavy light gross
adjective: torn worn drawn broken fallen frozen sunken stolen rotten wooden gilded cursed blessed
adjective: drunk sober sleepy hungry dusty rusty misty foggy sunny rainy snowy stormy nasty tasty
adjective: apt inept lax wan wry coy snug prim trim spry rash lewd gaunt stout obese senile erotic
adjective: animal human elite ideal inner outer upper utter total usual same other own mere sheer
adjective: living loving dying rising burning sleeping singing gnawing running spinning raging
adjective: debased deified reviled reversed devout decent dire eldest naughty right wrong rough tough

# These are chosen because they help to spell common words backward.
name person: Gil Abe Ali Eno Eda Ava Elmo Emir Erma Esme Etta Ewan Edie Gail Geno Ivo Lem Lorna Nita
name person: Ned Ren Ria Rod Sol Tara Tia Vi Wat Yul Lev Nik Nils Enos Elia Ebba Sabra Tobias Ness
name person: Elle Elma Ilsa Isa Nadia Nola Remy Renee Reba Remus Selma Tessa Dee Dot Edith Kate Zed
name place: Alaska Arabia Avalon Delhi Essen Gaza Kenya Libya Malta Nile Ural Yale Yemen Zion Tokyo
noun person: dweller fop hag seaman/seamen tyro sheriff scholar stranger traveler gambler ninja
noun beast: eft erne kit ocelot tapir llama iguana impala newt sable stoat skua tit yeti kraken
noun tool: erg ohm amp rig sash sling tiller trowel lasso oboe ewer easel epee ukulele spittoon
noun place: loo loch/lochs ravine eddy rill sill tundra ghetto dojo lagoon plaza pagoda marina nook
noun notion: whole rut lapse niche nuance revolt ordeal ethos drawback gig tic sleight lull rap
noun word: pact epigram epitaph elegy limerick hint gloss ditty retort remark recap rebus nod yarn
mass food: eel liver nutmeg oregano pepper ginger maize malt rye sago taro tuna yeast wheat whey
mass notion: ado aid esteem ego elan glee malaise mirth regret repose revenge sloth tact woe ruth
intransitive motion: evolve revolve revolt swerve sprint stomp stumble tiptoe retire recede erupt
intransitive rest: yawn sneer snoop seem snooze dawdle linger loom lurk nestle recur/recurred revel
intransitive speech: yelp yodel bleat neigh mutter murmur retort lament orate prattle sneeze
transitive craft: emboss enamel erect gild hew knead mesh mint redraw/redrew renew reset/reset retool
transitive craft: rig/rigged sift smelt solder stack stitch tile trim/trimmed whet/whetted
transitive gift: elect emulate endow enlist entrap/entrapped obtain omit/omitted recall regain retain
transitive harm: gore gut/gutted nick rend/rent repeal reprove scold slam/slammed smite/smote spank
adjective: nee naif nifty niggling nimble ninth nether neutral novel oval olden regular remiss retro
adjective: sly sleek snide solo staid stark suave tacit taut tepid tawny yellow purple eager edgy
