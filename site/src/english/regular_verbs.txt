accept accompany accuse achieve acknowledge act add address adjust admit adopt advise affect afford
agree aim alert allege allow alter amend amount announce answer anticipate apologise apologize
appeal appear apply appoint appreciate approach approve argue arrange arrest arrive ask assess
assist assume assure attach attempt attend audit authorise authorize avoid await base behave believe
belong blame block borrow bother brief call cancel care carry cause cease challenge change charge
chase check claim clarify clean clear climb close collapse collect comment commit communicate
compare complain complete comply concern conclude conduct confirm connect consider consist consult
contact contain continue contribute control convince cooperate cope copy correct count cover crack
create cross cry damage dare decide declare decline defend delay delete deliver demand demonstrate
deny depend describe deserve design destroy detect determine develop die differ direct disagree
disappear disclose discover discuss dismiss dispute doubt draft drain dread drop earn email emerge
emphasise employ enable encourage end enforce enjoy ensure enter escalate escape establish estimate
evacuate examine exceed exist expect experience explain express extend face fail fear feature file
fill finish fit fix flood flow focus follow force form frighten fund gather govern grant guarantee
guess handle happen hate head help hire hope identify ignore imagine imply improve include increase
indicate inform insist inspect install instruct intend interview introduce investigate invite
involve issue join jump justify kill knock lack last launch leak lift like limit list listen live
load lock log look love maintain manage mark matter measure mend mention mind miss monitor move name
need note notice notify object oblige observe obtain occur offer omit open operate oppose order
organise organize overflow owe own pass perform permit persuade phone pick place plan play point
pour prefer prepare present press presume pretend prevent print proceed produce promise propose
protect prove provide publish pull pump pursue push qualify query question raise reach react realise
realize recall receive reckon recognise recognize recollect recommend record recover reduce refer
reflect refuse regard regret reject relate release rely remain remember remind remove repair repeat
replace reply report represent request require rescue resign resolve respect respond rest result
retain retire return reveal review risk rule rush save scream search secure seem serve settle share
shout sign sound start state stay step stop store stress struggle study submit succeed suffer
suggest supervise supply support suppose surprise survive suspect switch talk telephone tend test
testify text thank threaten touch train transfer travel treat trip trouble trust try turn update
urge use value vary verify visit vote wait walk want warn wash watch welcome wish wonder work worry
