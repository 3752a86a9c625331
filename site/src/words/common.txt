a about above after again all almost also always am an and another any are around as ask at away
back bad be because been before best better big book both boy bring but by
call came can cold come could cup
day dear did do done door down
each eat end even ever every eye
face far feel few find fine first for found friend from full
gave get girl give go going gone good got great
had half hand happy hard has have he head hear heart hello help her here high him his hold home hope
hot hour house how
i if in into is it its
just
keep kind knew know
last late leave left let life light like little live long look lost love
made make man many may maybe me mean meet men might mind mine miss moon more morning most much must
my
name near need never new next nice night no noon not note nothing now
of off oh old on once one only open or other our out over own
part place play please put
quite
rain read real really red rest right road room run
said same sat saw say sea see seen send sent set she should show side since sit so some soon sorry
star start stay still stop such sun sure sweet
take talk tea tell ten than thank thanks that the their them then there these they thing think this
those three through till time to today told too took top town tree true try turn two
under until up upon us use
very
wait walk want warm was watch water way we week well went were what when where which while who why
will wish with without word work world would write
year yes yet you young your
