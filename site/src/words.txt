ABLE ACED ACES ACHE ACHY ACID ACNE ACRE ACTS ADDS AFAR AGED AGES AHOY AIDE AIDS AILS AIMS AIRS AIRY
AJAR AKIN ALAS ALES ALLY ALMS ALOE ALSO ALTO AMEN AMID AMPS ANEW ANTS APES APEX APPS AQUA ARCH ARCS
AREA ARIA ARID ARKS ARMS ARMY ARTS ARTY ASHY ASKS ATOM ATOP AUNT AURA AUTO AVID AVOW AWAY AWED AWES
AWRY AXED AXES AXIS AXLE
BABE BABY BACK BADE BAGS BAIL BAIT BAKE BALD BALE BALK BALL BALM BAND BANE BANG BANK BANS BARB BARD
BARE BARK BARN BARS BASE BASH BASK BASS BATH BATS BAWL BAYS BEAD BEAK BEAM BEAN BEAR BEAT BEDS BEEF
BEEN BEEP BEER BEES BEET BEGS BELL BELT BEND BENT BEST BETA BETS BIAS BIBS BIDE BIDS BIKE BILE BILL
BIND BINS BIRD BITE BITS BLAB BLED BLEW BLIP BLOB BLOC BLOG BLOT BLOW BLUE BLUR BOAR BOAS BOAT BOBS
BODE BODY BOGS BOIL BOLD BOLT BOMB BOND BONE BONY BOOK BOOM BOON BOOR BOOS BOOT BORE BORN BOSS BOTH
BOTS BOUT BOWL BOWS BOYS BRAG BRAN BRAS BRAT BRAY BRED BREW BRIE BRIM BROW BUCK BUDS BUFF BUGS BULB
BULK BULL BUMP BUMS BUNK BUNS BUOY BURN BURP BURY BUSH BUSK BUST BUSY BUTS BUTT BUYS BUZZ BYTE
CABS CAFE CAGE CAKE CALF CALL CALM CAME CAMP CANE CANS CAPE CAPS CARB CARD CARE CARP CARS CART CASE
CASH CASK CAST CATS CAVE CEDE CELL CENT CHAP CHAR CHAT CHEF CHEW CHIC CHIN CHIP CHOP CHOW CHUG CHUM
CITE CITY CLAD CLAM CLAN CLAP CLAW CLAY CLEF CLIP CLOD CLOG CLOT CLUB CLUE COAL COAT COAX COBS CODE
COGS COIL COIN COKE COLA COLD COLT COMA COMB COME CONE CONS COOK COOL COOP COOS COOT COPE COPS COPY
CORD CORE CORK CORN COST COSY COTS COUP COVE COWL COWS COZY CRAB CRAG CRAM CREW CRIB CROP CROW CRUX
CUBE CUBS CUED CUES CUFF CULL CULT CUPS CURB CURD CURE CURL CURT CUSP CUTE CUTS CYAN CYST
DABS DADS DAFT DAIS DALE DAME DAMP DAMS DANK DARE DARK DARN DART DASH DATA DATE DAUB DAWN DAYS DAZE
DEAD DEAF DEAL DEAN DEAR DEBT DECK DEED DEEM DEEP DEER DEFT DEFY DELI DELL DEMO DENS DENT DENY DESK
DEWY DIAL DICE DIED DIES DIET DIGS DILL DIME DIMS DINE DING DINT DIPS DIRE DIRT DISC DISH DISK DIVA
DIVE DOCK DODO DOER DOES DOFF DOGS DOLE DOLL DOLT DOME DONE DONS DOOM DOOR DOPE DORM DOSE DOTE DOTS
DOUR DOVE DOWN DOZE DOZY DRAB DRAG DRAM DRAW DREW DRIP DROP DRUG DRUM DUAL DUBS DUCK DUCT DUDE DUDS
DUEL DUES DUET DUKE DULL DULY DUMB DUMP DUNE DUNG DUNK DUOS DUPE DUSK DUST DUTY DYED DYES
EACH EARL EARN EARS EASE EAST EASY EATS EBBS ECHO EDDY EDGE EDGY EDIT EELS EGGS EGOS ELKS ELMS ELSE
EMIR EMIT EMUS ENDS ENVY EONS EPIC ERAS ERRS ETCH EURO EVEN EVER EVES EVIL EWES EXAM EXIT EXPO EYED
EYES
FACE FACT FADE FADS FAIL FAIR FAKE FALL FAME FANG FANS FARE FARM FAST FATE FATS FAWN FAZE FEAR FEAT
FEED FEEL FEES FEET FELL FELT FEND FERN FETA FETE FEUD FIBS FIGS FILE FILL FILM FIND FINE FINS FIRE
FIRM FIRS FISH FIST FITS FIVE FIZZ FLAB FLAG FLAK FLAN FLAP FLAT FLAW FLAX FLEA FLED FLEE FLEW FLEX
FLIP FLIT FLOE FLOG FLOP FLOW FLUE FLUX FOAL FOAM FOES FOGS FOIL FOLD FOLK FOND FONT FOOD FOOL FOOT
FORD FORE FORK FORM FORT FOUL FOUR FOWL FOXY FRAY FREE FRET FROG FROM FUEL FULL FUME FUND FUNK FURL
FURS FURY FUSE FUSS FUZZ
GAGS GAIN GAIT GALA GALE GALL GALS GAME GANG GAPE GAPS GARB GASH GASP GATE GAVE GAWK GAZE GEAR GEEK
GELS GEMS GENE GENT GERM GETS GIFT GIGS GILD GILL GILT GIRL GIST GIVE GLAD GLEE GLEN GLIB GLOB GLOW
GLUE GLUM GLUT GNAT GNAW GNUS GOAD GOAL GOAT GODS GOES GOLD GOLF GONE GONG GOOD GOOF GOON GORE GORY
GOSH GOUT GOWN GRAB GRAM GRAY GREW GREY GRID GRIM GRIN GRIP GRIT GROW GRUB GULF GULL GULP GUMS GUNK
GUNS GURU GUSH GUST GUTS GUYS GYMS
HACK HAGS HAIL HAIR HALE HALF HALL HALO HALT HAMS HAND HANG HARD HARE HARK HARM HARP HASH HATE HATS
HAUL HAVE HAWK HAZE HAZY HEAD HEAL HEAP HEAR HEAT HEED HEEL HEFT HEIR HELD HELL HELM HELP HEMP HEMS
HENS HERB HERD HERE HERO HERS HEWN HIDE HIGH HIKE HILL HILT HIND HINT HIPS HIRE HISS HITS HIVE HOAX
HOBS HOCK HOED HOES HOGS HOLD HOLE HOLY HOME HONE HONK HOOD HOOF HOOK HOOP HOOT HOPE HOPS HORN HOSE
HOST HOUR HOWL HUBS HUED HUES HUFF HUGE HUGS HULA HULK HULL HUMP HUMS HUNG HUNK HUNT HURL HURT HUSH
HUSK HUTS HYMN HYPE
IBEX IBIS ICED ICES ICON IDEA IDLE IDLY IDOL IFFY ILLS IMPS INCH INFO INKS INKY INNS INTO IONS IOTA
IRIS IRKS IRON ISLE ITCH ITEM
JABS JACK JADE JAIL JAMS JARS JAWS JAYS JAZZ JEEP JEER JERK JEST JETS JIBE JIGS JILT JINX JIVE JOBS
JOGS JOIN JOKE JOLT JOTS JOWL JOYS JUDO JUGS JUMP JUNK JURY JUST JUTE JUTS
KALE KEEL KEEN KEEP KEGS KELP KEPT KERB KEYS KICK KIDS KILL KILN KILO KILT KIND KING KINK KISS KITE
KITS KIWI KNEE KNEW KNIT KNOB KNOT KNOW
LABS LACE LACK LACY LADS LADY LAGS LAID LAIN LAIR LAKE LAMB LAME LAMP LAND LANE LAPS LARD LARK LASH
LASS LAST LATE LAUD LAVA LAWN LAWS LAYS LAZE LAZY LEAD LEAF LEAK LEAN LEAP LEEK LEER LEFT LEGS LEND
LENS LENT LESS LEST LETS LEVY LIAR LICE LICK LIDO LIDS LIED LIES LIEU LIFE LIFT LIKE LILT LILY LIMB
LIME LIMO LIMP LINE LINK LINT LION LIPS LISP LIST LIVE LOAD LOAF LOAM LOAN LOBE LOBS LOCH LOCK LODE
LOFT LOGO LOGS LOIN LOLL LONE LONG LOOK LOOM LOON LOOP LOOT LOPE LOPS LORD LORE LOSE LOSS LOST LOTS
LOUD LOUT LOVE LOWS LUCK LUGS LULL LUMP LUNG LURE LURK LUSH LUST LUTE LYNX LYRE
MACE MADE MAGE MAID MAIL MAIM MAIN MAKE MALE MALL MALT MAMA MANE MANS MANY MAPS MARE MARK MARS MART
MASH MASK MASS MAST MATE MATH MATS MAUL MAYO MAZE MEAD MEAL MEAN MEAT MEEK MEET MELD MELT MEME MEMO
MEND MENU MEOW MERE MESA MESH MESS MEWS MICE MIKE MILD MILE MILK MILL MIME MIND MINE MINI MINK MINT
MIRE MISS MIST MITE MITT MOAN MOAT MOBS MOCK MODE MOLD MOLE MOLT MOMS MONK MOOD MOON MOOR MOOS MOOT
MOPE MOPS MORE MORN MOSS MOST MOTE MOTH MOVE MOWN MOWS MUCH MUCK MUFF MUGS MULE MULL MUMS MURK MUSE
MUSH MUSK MUST MUTE MUTT MYTH
NABS NAGS NAIL NAME NAPE NAPS NAVE NAVY NEAR NEAT NECK NEED NEON NERD NEST NETS NEWS NEWT NEXT NIBS
NICE NICK NIGH NINE NIPS NITS NODE NODS NONE NOOK NOON NOPE NORM NOSE NOSY NOTE NOUN NOVA NUDE NULL
NUMB NUNS NUTS
OAFS OAKS OARS OATH OATS OBEY OBOE ODDS ODES ODOR OGLE OGRE OILS OILY OINK OKAY OKRA OMEN OMIT ONCE
ONES ONLY ONTO ONUS ONYX OOPS OOZE OPAL OPEN OPTS OPUS ORAL ORBS ORCA ORES OUCH OURS OUST OUTS OVAL
OVEN OVER OWED OWES OWLS OWNS OXEN
PACE PACK PACT PADS PAGE PAID PAIL PAIN PAIR PALE PALL PALM PALS PANE PANG PANS PANT PAPA PARE PARK
PART PASS PAST PATE PATH PATS PAVE PAWN PAWS PAYS PEAK PEAL PEAR PEAS PEAT PECK PEEK PEEL PEEP PEER
PEGS PELT PENS PENT PERK PERM PERT PESO PEST PETS PEWS PICK PIED PIER PIES PIGS PIKE PILE PILL PINE
PING PINK PINS PINT PIPE PIPS PITA PITH PITS PITY PLAN PLAY PLEA PLOD PLOP PLOT PLOW PLOY PLUG PLUM
PLUS PODS POEM POET POKE POLE POLL POLO POMP POND PONY POOL POOR POPE POPS PORE PORK PORT POSE POSH
POST POSY POTS POUR POUT PRAM PRAY PREP PREY PRIM PROD PROM PROP PROS PROW PUBS PUCK PUFF PUGS PULL
PULP PUMA PUMP PUNK PUNS PUNT PUNY PUPS PURE PURR PUSH PUTS PUTT PYRE
QUAD QUAY QUIP QUIT QUIZ
RACE RACK RACY RAFT RAGE RAGS RAID RAIL RAIN RAKE RAMP RAMS RANG RANK RANT RAPS RAPT RARE RASH RASP
RATE RATS RAVE RAYS RAZE READ REAL REAM REAP REAR REDO REDS REED REEF REEK REEL REFS REIN RELY REND
RENT REPS REST REVS RIBS RICE RICH RIDE RIDS RIFE RIFF RIFT RIGS RILE RIMS RIND RING RINK RIOT RIPE
RIPS RISE RISK RITE ROAD ROAM ROAR ROBE ROBS ROCK RODE RODS ROLE ROLL ROMP ROOF ROOK ROOM ROOT ROPE
ROSE ROSY ROTE ROTS ROUT ROVE ROWS RUBS RUBY RUDE RUED RUES RUFF RUGS RUIN RULE RUMP RUNE RUNG RUNS
RUNT RUSE RUSH RUST RUTS
SACK SAFE SAGA SAGE SAGS SAID SAIL SAKE SALE SALT SAME SAND SANE SANG SANK SAPS SARI SASH SASS SATE
SAVE SAWS SAYS SCAB SCAM SCAN SCAR SCUM SEAL SEAM SEAR SEAS SEAT SECT SEED SEEK SEEM SEEN SEEP SEER
SEES SELF SELL SEMI SEND SENT SERF SETS SEWN SEWS SHAM SHED SHIN SHIP SHOD SHOE SHOO SHOP SHOT SHOW
SHUN SHUT SICK SIDE SIFT SIGH SIGN SILK SILL SILO SILT SINE SING SINK SINS SIPS SIRE SIRS SITE SITS
SIZE SKEW SKID SKIM SKIN SKIP SKIS SKIT SLAB SLAM SLAP SLAT SLAW SLAY SLED SLEW SLID SLIM SLIP SLIT
SLOB SLOG SLOP SLOT SLOW SLUG SLUM SLUR SMOG SMUG SNAG SNAP SNIP SNOB SNOT SNOW SNUB SNUG SOAK SOAP
SOAR SOBS SOCK SODA SOFA SOFT SOIL SOLD SOLE SOLO SOME SONG SONS SOON SOOT SORE SORT SOUL SOUP SOUR
SOWN SOWS SPAM SPAN SPAR SPAS SPAT SPED SPEW SPIN SPIT SPOT SPRY SPUD SPUN SPUR STAB STAG STAR STAY
STEM STEP STEW STIR STOP STOW STUB STUD STUN SUBS SUCH SUCK SUDS SUED SUES SUET SUIT SULK SUMO SUMS
SUNG SUNK SUNS SURE SURF SWAB SWAG SWAM SWAN SWAP SWAT SWAY SWIG SWIM SWUM SYNC
TABS TACK TACO TACT TAGS TAIL TAKE TALC TALE TALK TALL TAME TAMP TANG TANK TANS TAPE TAPS TARP TARS
TART TASK TAUT TAXI TEAK TEAL TEAM TEAR TEAS TECH TEED TEEM TEEN TEES TELL TEMP TEND TENS TENT TERM
TERN TEST TEXT THAN THAT THAW THEE THEM THEN THEY THIN THIS THOU THUD THUG THUS TICK TICS TIDE TIDY
TIED TIER TIES TIFF TILE TILL TILT TIME TINE TINS TINT TINY TIPS TIRE TOAD TOED TOES TOFU TOGA TOIL
TOLD TOLL TOMB TOME TONE TONG TONS TOOK TOOL TOOT TOPS TORE TORN TORT TOSS TOTE TOTS TOUR TOUT TOWN
TOWS TOYS TRAM TRAP TRAY TREE TREK TRIM TRIO TRIP TROD TROT TRUE TSAR TUBA TUBE TUBS TUCK TUFT TUGS
TUNA TUNE TURF TURN TUSK TUTU TWIG TWIN TWIT TWOS TYPE TYPO TYRE
UGLY UNDO UNIT UNTO UPON URGE URNS USED USER USES
VAIN VALE VAMP VANE VANS VARY VASE VAST VATS VEAL VEER VEIL VEIN VEND VENT VERB VERY VEST VETO VETS
VIAL VIBE VICE VIED VIES VIEW VILE VINE VISA VISE VOID VOLE VOLT VOTE VOWS
WADE WADI WADS WAFT WAGE WAGS WAIF WAIL WAIT WAKE WALK WALL WAND WANE WANT WARD WARE WARM WARN WARP
WARS WART WARY WASH WASP WATT WAVE WAVY WAXY WAYS WEAK WEAN WEAR WEBS WEDS WEED WEEK WEEP WEIR WELD
WELL WELT WEND WENT WEPT WERE WEST WETS WHAM WHAT WHEN WHET WHEY WHIM WHIP WHIR WHIZ WHOA WHOM WICK
WIDE WIFE WIGS WILD WILE WILL WILT WILY WIMP WIND WINE WING WINK WINS WIPE WIRE WIRY WISE WISH WISP
WITH WITS WOES WOKE WOKS WOLF WOMB WOOD WOOF WOOL WOOS WORD WORE WORK WORM WORN WOVE WOWS WRAP WREN
WRIT
YAKS YAMS YANK YAPS YARD YARN YAWN YEAH YEAR YELL YELP YETI YEWS YOGA YOGI YOKE YOLK YORE YOUR YOWL
YUCK YULE YURT
ZANY ZAPS ZEAL ZERO ZEST ZINC ZING ZIPS ZONE ZOOM ZOOS
