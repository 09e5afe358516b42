anal anally anus anuses ass asses ballsed ballses ballsing bastard bastards bastardy bimbo bimbos
bitch bitched bitches bitchier bitchily bitching bitchy boner boners bonk bonked bonking boob
boobies boobs bugger buggered buggers buggery chink chinks clitoral clitoris cock cocks coitus crap
crapped crapper crappers crappier crapping crappy cretin cretins cripple cripples cumming cybersex
dong dongs effing erection erotic erotica fannies fanny fatso fatsos fatties fellatio floozies
floozy frig frigged frigging frigs gimp gimped gimping gimps gimpy goddamn golliwog gypsies gypsy
harlot harlots hooker hookers hooters hornier horniest horny hussies hussy imbecile incest knockers
limey limeys lynch lynched lyncher lynchers lynches lynching mammies mammy midget midgets molest
molested molester molests mongol mongols moron morons niggard niggards nookie nooky nympho nymphos
orgasm orgasmic orgasms orgies orgy oriental paleface papist papists pecker peckers pederast penile
penis penises perv pervs phallus pimp pimped pimping pimps pom pommies pommy poms ponce ponced
ponces poncing poncy poof poofs pouf poufs prick pricks pubes pubic pussies pussy pygmies pygmy
queer queers rectal rectum redneck rednecks rimming schizo schizos scrota scrotal scrotum semen
sexpot sexpots sexting shag shagged shagging shags sheeny sissies sissy slag slags slapper slattern
sodomize sodomy sperm spunk spunks strumpet testes testicle testis tit tits tosser tossers trollop
trollops turd turds vagina vaginae vaginal vaginas vulva vulvae welsh welshed welsher welshers
welshes welshing willy wog wogs wop wops
