# Common English words. Each heading says which other forms its words have.
# A + doubles the last letter before an ending, as in stop, stopped.

[as written]
a Abigail able aboard about above abroad absent accordingly acquainted across additional adjacent
afar afraid after afterward afterwards again against aged ago agreeable agricultural ahead alas
alike alive all almost alone along aloud already also although altogether always am America American
Americans amid among amongst an ancient and anew Ann another any anybody anyone anything anywhere
apart April are aren't arisen armed arose around as ashore aside asleep at ate Aug August available
aware away awhile backward bad bade badly Baptist be became because been before beforehand began
begun beheld behind being below beneath Benjamin bent beside besides best better between beyond
Bible bit bitten blew blown boldly bore born borne Boston both bought bound bravely bred briefly
brightly Britain British broke broken brought built burnt busily but by calmly came can can't Canada
cannot capable Capt cargoes Catholic cattle caught central Charles cheaply chemical chiefly children
chose chosen Christ Christian Christmas civil clearly closely clothes clothing co Col colonial
commercial complex congregational consequently contrary could couldn't crept daily dangerous Daniel
David dead dealt dearly Dec December deeply deer despite did didn't different difficult distant do
does doesn't doing domestic don't done double down downward Dr drank drawn drew driven drove drunk
due dug duly during Dutch dwelt dying each easily east eastern eaten educational Edward eight
eighteen eighteenth eighth eighty either elder elderly eldest electric eleven eleventh Elizabeth
else elsewhere England English enough ere especially Esq etc Europe even eventually ever every
everybody everyone everything everywhere excellent except extra faintly fairly fallen familiar
famous far farther farthest Feb February fed feet fell felt female fertile few fewer fifteen
fifteenth fifth fifty financial finely firmly first five fled flew flown for forbade forbidden
foreign forever forgave forgot forgotten forth forty forward fought four fourfold fourteen
fourteenth fourth France freely French Friday friendly from froze frozen fully further furthermore
future gave geese Gen gentlemen George German given gladly go God goes going golden gone good goods
got greatly grew grown had hadn't half halves Hannah happily hardly has hasn't hath have haven't
having he he'd he'll healthy heard heaven heavily held hence Henry her here hereafter hereby herein
heroes hers herself hid hidden highly him himself his historic hither hitherto holy Hon honorable
how however humbly hung I I'd I'll I'm I've if ill impossible in indeed Indian Indians industrial
inferior inner inside instead interior into inward Ireland Irish is Isaac isn't it its itself Jacob
James Jan Jane January John Jonathan Joseph Josiah Jr July June junior kept kindly knelt knew knives
known laid lain largely lately latter lawful least leaves led left legal lent less lesser lest lie
lied lies lightly likely likewise lit little lively loaves London lonely lost loudly lovely lying
made major male many Margaret Martha Mary may maybe me means meant meantime meanwhile medical men
Messrs met Methodist mice middle midst might military mistaken modern Monday monthly more moreover
most mostly Mr Mrs much municipal must my myself namely narrowly native nay nearly neatly
neighboring neither never nevertheless newly news next nine nineteen nineteenth ninety ninth no
nobody none nor north northeast northern northwest not nothing notwithstanding Nov November now
nowhere numerous o'clock Oct October of off often oh on once one only onto onward opposite or orange
otherwise ought our ours ourselves out outer outside outward over overcame own oxen paid partly past
per perhaps Peter plainly political poor poorly popular potatoes present primitive prior prominent
prosperous proudly public purely purple quickly quietly quite ran rang rarely rather raw readily
rebuilt religious Rev revolutionary Richard richly ridden risen Robert rode rose roughly royal rural
Sabbath sacred sadly safely said same Samuel sang sank Sarah sat Saturday saw Scotland second seen
seldom selectmen self senior sent Sept September series seven seventeen seventeenth seventh seventy
several severely shall sharply she she'd sheep shelves shone shook shortly shot should shouldn't
shown simply since single six sixteen sixteenth sixth sixty slain slept slightly slowly so softly
sold sole some somebody somehow someone something sometimes somewhat somewhere soon sooner sorry
sought south southeast southern southwest spare species spent spiritual spoke spoken sprang sprung
spun Sr St steadily stole stolen stood strangely strictly strongly struck stuck successive such
Sunday sung sunk superior supreme surely swam swept swiftly swore sworn taken taught teeth ten tenth
than that the thee their theirs them themselves then thence there thereafter thereby therefore
therein thereof thereon thereupon these they they'd they'll they're they've third thirteen
thirteenth thirty this thither Thomas those thou though three threw thrice through throughout thrown
Thursday thus thy till to today together told tomatoes tomorrow tonight too took tore torn total
toward towards townspeople traveled traveling travelled travelling truly Tuesday twelfth twelve
twentieth twenty twice two tying unable uncertain under underneath understood undertaken undertook
unknown unless unlike until unto unusual up upon upper upward us useful useless utmost vain valuable
various very via violet viz warmly was Washington wasn't we we'd we'll we're we've Wednesday weekly
well went wept were weren't west western what whatever whatsoever when whence whenever where whereas
whereby wherein whereof whereupon wherever whether which while whilst whither who whoever whole
wholly whom whose why widely William wisely with withdrawn withdrew within without wives woke wolves
women won won't wooden woolen wore worn worse worst worth would wouldn't written wrote wrought ye
yearly yellow yes yesterday yet York you you'd you'll you're you've your yours yourself

[nouns]
ability absence academy accident acre action activity addition administration advantage advice
affair afternoon age agent agreement agriculture air ancestor angle animal anniversary apartment
appearance apple application appointment area argument arm army arrival art article artist ash
assembly assistance assistant association attendance attention attorney aunt author authority autumn
avenue axe baby bag ball band bank bar barley barn barrel basket battle bay beach beam bean beast
beauty bed beef beer beginning belief bell bench benefit berry bill bird birth bishop blacksmith
block blood boat body bone book boot border bottle bottom boundary box boy branch brass bread
breadth breakfast breath brick bride bridge brook brother building burial bush bushel business
butter cabin canal candle capital captain car career carpenter carriage cart case castle cat cellar
cemetery cent center centre century ceremony chain chair chairman chamber chance chapel chapter
character charter cheese chest chief child chimney choice church circle circumstance citizen city
class clay clerk climate clock cloth cloud club coach coal coast coat college colonel colony column
comfort commerce commission committee communication community companion company condition conference
congregation congress connection consequence consideration constitution construction continent
convention conversation copper cord corn corner corporation cottage cotton council country county
couple courage course court cousin cow creature creek crew crime crop crown cup custom dam danger
darkness daughter dawn day deacon death debt decade decision deed degree department deposit depth
descendant description desk detail development difference difficulty dinner direction director
discovery disease dish distance district division doctor document dog dollar door dozen dust duty
dwelling ear earth ease edge edition editor education effect effort egg election elm employment
enemy energy engine enterprise entrance error establishment estate evening event evidence example
exception existence expedition expense experience experiment extent eye fact factory failure faith
family farmer fashion fate father fault feature fee feeling fellow ferry fever field figure finger
flag flame floor flour flower folk food foot forest fort fortune foundation founder frame freedom
friend front frontier frost fruit fund funeral furnace furniture game garden gate generation
gentleman gift girl glass glory gold government governor grace grain grandfather grandmother
grandson granite grass grave ground group grove growth guest gun habit hair hall hammer harbor hat
hay health heart height heir hero highway hill historian history hole home homestead horizon horn
horse hospital hotel hour house household hundred husband ice idea image importance improvement inch
incident income independence individual industry influence information inhabitant inn instance
institution instruction instrument iron island item job journal journey joy justice key king kingdom
kitchen knife knowledge lad lady lake lamp lane language law lawyer lb leader leaf leather leg
legislature length lesson letter liberty library lieutenant life limb line lip list location log
lord loss lot lumber machine machinery magazine mail majority maker man manager manner map marriage
marsh mass master material matter meadow meal meat medicine meeting member membership memorial
memory merchant message metal method mile militia milk mill miller million minister minute mission
moment money month monument moon morning mother motion mountain mouth movement mud museum music nail
nation nature necessity neck neighbor neighborhood neighbour nephew newspaper niece night noise noon
nose oak oat object observation occasion occupation ocean office officer oil operation opinion
opportunity orchard organization origin owner ox page pain pair paper parent parish park party
passage passenger pastor pasture path payment peace pen people period person petition physician
picture piece pig pine pioneer pipe pit plate pleasure plot pocket poem pole policy pond population
port portion position possession pot potato pound powder power prayer preacher presence president
price pride priest prince principle prison prisoner privilege problem process product production
profession professor profit progress project property proportion proprietor prospect prosperity
province provision pupil purpose quality quantity quarry quarter queen race rail railroad railway
rank rate ray reader reason regiment region relation relative religion representative reputation
residence resident resolution resource revolution ridge rifle river road rock rod roof room root
rope route row ruin rye safety sailor salary sale salt sand scale scene scholar school schoolhouse
science sea season seat secretary section seed selectman senator sense sentence sermon servant
service session settlement settler shade shadow sheet sheriff shilling shoe shop shore shoulder side
sight silence silver sir sister site situation size skill skin sky slave slope smith society soil
soldier son song sort soul source space speech spirit spot square stable staff stage stair star
statement station steam steel stock stone storm story stranger stream street strength structure
student subject substance success sugar sum summer sun supper surface swamp sword system table tail
tale task tavern tax tea teacher team temple tenant term territory text theory thing thought
thousand tide timber time title tobacco toll ton tongue tool top tower town township track tract
tradition traffic traveler treasurer treaty tree trial tribe trip troop trustee truth type uncle
union unit university valley variety vessel vicinity victory village virtue visitor voice volume
volunteer voyage wage wagon wall war way wealth weather wedding week weight wheat wheel widow width
wife wilderness window wine wing winter wisdom witness wolf woman wood wool word worker world writer
yard year yoke youth

[verbs]
abandon accept accompany accomplish accord account accuse achieve acquire act add address admire
admit+ adopt advance advise affect afford agree aid aim alarm allow alter amount announce answer
appeal appear apply appoint approach approve argue arrange arrest arrive ask assemble assist assume
assure attach attack attempt attend attract authorize avoid back bake base beg+ believe belong bless
board boil borrow bound breathe burn bury call camp capture care carry cause cease celebrate change
charge check cheer claim clean clear climb close collect color colour combine command commence
commit+ compare compel+ complain complete compose concern conclude conduct confirm connect consent
consider consist constitute construct consult contain continue contract contribute control+ convert
convey cook copy correct count cover create cross crowd cry cultivate cure damage dance dare date
decide declare decline dedicate defeat defend delay delight deliver demand deny depart depend derive
descend describe deserve design desire destroy determine develop devote die differ direct disappear
discover discuss dismiss display dispose dispute distinguish distribute divide doubt drag+ drain
dream dress drop+ drown dry earn educate elect employ enable enclose encourage end endure engage
enjoy enlarge enlist enter entertain entitle erect escape establish estimate examine exceed exchange
excite exercise exhibit exist expect explain explore expose express extend face fail farm fasten
favor favour fear fence fill finish fire fish fit+ fix float flood flourish flow fold follow force
form found furnish gain gather govern graduate grant greet guard guess guide hand handle happen
harvest hate haul head heat help hire honor honour hope hunt hurry imagine improve incline include
incorporate increase indicate inform inhabit inherit injure inquire insist inspire intend interest
introduce invent invite involve issue join judge jump kill kiss knock labor labour lack land last
laugh learn level lift light like limit listen live load locate lock lodge look love lower maintain
manage manufacture march mark market marry measure mention mind mine miss mix mount move murder name
need neglect note notice number obey oblige observe obtain occupy occur+ offer omit+ open operate
oppose ordain order organize owe own pack paint part pass pause perceive perform perish permit+
persuade pick pile place plan+ plant play please plough plow point possess post pour practice praise
pray preach precede prefer+ prepare present preserve preside press prevail prevent print proceed
procure produce promise promote propose protect prove provide publish pull purchase pursue push
qualify question quote rain raise range reach realize recall receive recognize recommend record
recover reduce refer+ reflect refuse regard reign reject relate release relieve remain remark
remember remind remove render renew rent repair repeat replace reply report represent request
require reserve reside resign resist resolve respect rest restore result resume retain retire
retreat return reveal reward roll rule rush sail satisfy save saw scatter search secure seem seize
select separate serve settle shape share shelter ship+ shout show sign slip+ smell smile smoke snow
sound start state stay step+ stir+ stop+ store stretch struggle study submit+ succeed suffer suggest
suit supply support suppose surprise surrender surround survey survive suspect sustain talk taste
tend test thank threaten tie tire touch trace trade train transfer+ travel treat trouble trust try
turn unite urge use value vary venture view visit vote wait walk wander want warn wash waste watch
water wave weigh welcome wish wonder work worry worship wound wrap+ yield

[irregular verbs]
arise bear beat become begin+ behold bend bid+ bind bite blow break breed bring build burst buy cast
catch choose come cost creep cut+ deal dig+ draw drink drive dwell eat fall feed feel fight find
flee fly forbid+ forget+ forgive freeze get+ give grind grow hang hear hide hit+ hold hurt keep know
lay lead leave lend let+ lose make mean meet mistake overcome pay put+ read rebuild ride ring rise
run+ say see seek sell send set+ shake shed+ shine shoot shut+ sing sink sit+ sleep speak speed
spend spin+ split+ spread spring stand steal stick strike swear sweep swim+ swing take teach tear
tell think throw understand undertake wake wear weave weep will win+ wind withdraw write

[adjectives]
big+ black blue bold brave brief bright broad brown busy calm cheap clean clear close coarse cold
cool damp dark dear deep dense dull early easy faint fair fast fat+ fine firm flat+ free fresh full
glad+ grand gray great green grey happy hard heavy high hot+ humble keen kind large late light long
loose loud low mild narrow near neat new nice noble odd old pale plain pretty proud pure quick quiet
rare ready red+ rich rough round rude sad+ safe severe sharp short sick simple slight slow small
smooth soft steady steep stern still straight strange strict strong sure sweet swift tall thick
thin+ tight true vast warm weak wealthy wet+ white wide wild wise worthy young

[adjectives with an adverb]
absolute abundant accurate active actual annual anxious apparent beautiful bitter careful certain
comfortable common comparative complete considerable constant continual convenient curious definite
direct distinct eager earnest effective entire equal essential evident exact expensive extensive
extreme faithful favorable final formal former fortunate frequent general generous gentle gradual
handsome historical honest human immediate immense important independent intelligent just local main
mere modest moral national natural necessary normal obvious occasional official ordinary original
particular peculiar perfect permanent personal physical pleasant positive possible powerful
practical precise previous principal private probable prompt proper rapid real reasonable recent
regular remarkable respective right scarce secret serious silent similar sincere social solemn solid
special splendid subsequent substantial successful sudden sufficient suitable temporary terrible
thorough universal usual violent visible wonderful wrong
