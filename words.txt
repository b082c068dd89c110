abide
ache
adore
after
again
ages
ails
aims
air
airs
alas
alder
alive
alms
aloe
alone
aloud
also
altar
amber
amen
amid
anchor
anew
angel
another
answer
ants
apart
apple
arch
area
aria
arise
arms
arose
arrow
arts
ash
ashen
ashes
ashore
aside
aspen
aster
atom
atone
aunt
autumn
awake
away
awe
awed
bade
bait
bale
bane
bard
bare
bark
barn
base
bath
beach
bead
beam
bean
bear
beast
beat
bees
bell
below
bend
bent
best
bind
birch
bird
bite
bless
blew
bloom
blow
blue
blur
boat
body
bold
bond
bone
book
bore
born
both
bowl
bread
breath
bred
brew
briar
bride
brim
brine
brook
brow
burn
calm
came
candle
care
cast
cave
cedar
chant
char
child
chin
cinder
clay
cloud
coal
coast
coat
coil
coin
cold
come
cool
coral
cord
core
corn
cost
cove
crane
crow
cry
dale
dame
damp
dance
dare
dares
dark
darn
dart
dash
date
dawn
day
days
dead
deal
dealt
dear
death
deed
deep
deer
dent
desert
dew
dial
died
dies
dim
dine
dirt
dish
distant
dive
does
dome
done
doom
door
dose
dote
doth
dour
dove
down
draw
dream
dreams
drew
drift
drip
drop
drum
dull
dune
dusk
dust
each
eagle
earn
earns
ears
earth
ease
eased
east
eaten
eats
eave
ebb
echo
edge
edit
eels
either
elder
elm
elms
else
ember
embers
emit
ends
enter
eons
eras
etch
eternal
even
evening
ever
eye
eyes
face
fade
fail
fain
fair
faith
fall
falter
fare
fast
fate
father
fawn
fear
feast
feat
feather
feed
feel
feet
fell
felt
fern
field
fill
find
fine
fire
fish
flame
flea
fled
flew
flit
float
flood
flow
foam
fog
fold
fond
food
fool
foot
ford
fore
forest
fort
fox
fray
free
fret
frog
from
frost
gain
gale
garden
gate
gather
gave
gaze
gentle
ghost
gift
gilt
give
glad
glass
gleam
glen
glow
gnat
goat
gods
gold
gone
good
grace
grain
grass
grave
gray
green
grew
grief
grin
grove
grow
gull
hail
hair
hale
half
hall
halo
halt
hand
harbor
hard
hare
harm
harp
hart
harvest
haste
hate
hath
haunt
have
haven
hawk
haze
head
heal
heals
heap
hear
heard
hears
heart
hearth
heat
heath
heather
heats
heed
heel
heir
held
hems
hens
herb
herd
here
hero
heron
hers
hewn
hide
hides
high
hill
hills
hint
hire
hiss
hive
hoar
hold
holds
hole
hollow
holy
home
homes
honey
hood
hoof
hoot
hope
hopes
horn
horse
host
hosts
hour
hours
house
howl
hues
huge
hum
hung
hunt
hurt
hush
huts
hymn
ice
idea
idle
ink
inner
inns
into
iris
iron
island
isle
ivy
joy
kiln
kind
kiss
kite
knot
know
lace
laden
laid
lain
lair
lake
lamb
lame
lament
lamp
land
lane
lanes
lantern
lark
lash
lass
last
late
later
lawn
lead
leads
leaf
lean
leans
leap
learn
least
leave
left
lend
lends
lent
less
lest
lets
letter
levy
lids
lied
lies
life
lift
light
like
lilt
lily
limb
lime
line
linen
lines
linger
lion
lions
lips
lisp
list
listen
lite
lithe
live
load
loaf
loam
loan
lobe
lode
loft
lone
long
look
loom
loon
loop
loose
lord
lore
lose
loses
loss
lost
loud
love
lover
low
lull
lunar
lure
lush
lute
made
maid
main
mane
many
mare
marsh
mast
mate
mead
meadow
meal
mean
meant
meek
meet
meets
melt
mend
mere
mesh
metal
mild
milk
mill
mind
mine
mint
mire
mirror
miss
mist
moan
moat
mode
mole
mood
moon
moons
moor
more
morn
morning
moss
most
mote
moth
mother
mouth
mown
much
muse
music
must
mute
myth
nail
nails
name
names
nape
near
nears
neat
need
needs
neon
nest
nests
nets
nettle
never
news
newt
nigh
night
nine
node
nods
noise
none
noon
north
nose
note
noted
notes
nothing
oak
oaks
oars
oasis
oath
oaths
oats
ocean
odes
often
oils
old
olive
omen
once
ones
only
onto
open
oral
orbit
orchard
ores
other
otter
our
ours
outer
oven
over
owed
owes
owl
owls
owns
pain
pale
pane
part
past
path
peace
peal
pear
pearl
peat
peel
peer
petal
pier
pile
pine
plea
poem
poet
pond
pool
pore
port
post
pour
pray
pure
quiet
rage
raid
rail
rain
rains
raise
rake
rare
rash
rate
rather
raven
rays
reach
read
reads
real
ream
reap
rear
reason
red
reed
reeds
reef
reel
rein
rend
rent
rest
rests
return
rice
rich
ride
rides
ridge
rife
rift
rill
rime
rind
ring
rings
rinse
riot
ripe
ripple
rise
risen
rises
rite
rites
river
road
roads
roam
roams
roan
roar
robe
rock
rode
rods
role
roll
roof
room
root
roots
rope
rose
roses
rote
rots
rout
rove
rows
rude
rued
ruin
ruins
rule
rune
runs
rush
rust
safe
sage
said
sail
sails
saint
sake
sale
salt
salts
same
sand
sands
sane
sang
sash
sate
save
says
scar
sea
seal
seals
seam
sear
seas
season
seat
secret
seed
seeds
seek
seem
seems
seen
seep
seer
self
sell
send
sends
sense
sent
sere
sets
sewn
shade
shadow
share
shed
sheen
sheet
shell
shelter
shine
ship
shoal
shod
shoe
shoes
shone
shore
short
shot
show
shun
shut
shy
side
sift
sigh
sighs
sign
silence
silent
silk
sill
silt
silver
sine
sing
sings
sink
sins
sips
sire
siren
sister
site
sits
skin
sky
slain
slant
slate
sleep
sleet
slew
slid
slip
sloe
slot
slow
smile
smoke
snail
snare
snow
snows
soak
soap
soar
soars
soft
soil
solar
sold
sole
some
song
sons
soon
soot
sore
sorrow
sort
soul
souls
sound
sour
south
sown
spar
sparrow
spell
spin
spiral
spring
stain
stair
stale
stand
star
stare
stars
start
stay
steal
steam
steel
steep
stem
step
stern
stew
still
stir
stole
stone
stood
stop
store
storm
story
stow
stray
stream
such
sued
suit
summer
sun
sung
suns
sure
swan
sway
sweet
swell
swim
tail
take
tale
tales
talk
tall
tame
tare
tarn
tart
task
taste
teal
team
tear
tears
teas
teem
teeth
tell
tells
tend
tender
tens
tense
tent
term
tern
test
than
that
thaw
the
thee
their
them
then
there
these
they
thin
thirst
this
thistle
thorn
those
thou
thread
three
thunder
tidal
tide
tides
tied
tier
ties
tile
till
tilt
time
times
tine
tint
tiny
tips
tire
tired
toad
toast
toes
toil
told
toll
tomb
tone
tones
tons
tool
tops
torch
tore
torn
toss
tour
tower
town
tows
trace
trail
train
tram
trap
tray
tread
treat
tree
trees
tried
trim
trio
trod
trot
true
truth
tuft
tune
tunes
turn
turns
twin
under
undo
unto
urge
urns
used
uses
vale
vase
vast
veer
veil
vein
velvet
vest
view
vine
voice
void
vows
wade
waft
wail
wait
waits
wake
walk
wall
walls
wand
wander
wane
want
wants
ware
warm
warn
warp
wary
wash
wasp
waste
water
wave
ways
weak
weal
wean
wear
weather
weave
webs
weds
weed
weeds
weep
weir
weld
well
wells
welt
went
wept
were
west
whale
what
wheat
wheel
when
where
while
whim
whisper
white
whole
whom
why
wide
wife
wild
wile
will
willow
wilt
wind
window
winds
wine
wines
wing
wings
wink
winter
wire
wise
wish
wisp
with
woes
woke
wolf
womb
wonder
wood
woods
wool
word
words
wore
world
worm
worn
worth
wove
wrap
wren
wrist
writ
write
wrote
yarn
yawn
year
yearn
yet
yore
you
your
