# What other programs take zone abbreviations to mean, for zones.tests. Each line has an offset in
# minutes east of UTC, and then the abbreviations that stand for it.

# git 2.39, in a commit's or a tag's date
-720 IDLW
-660 NT
-600 CAT HST
-540 HDT YST
-480 PST YDT
-420 MST PDT
-360 CST MDT
-300 CDT EST
-240 EDT
-180 AST
-120 ADT
-60 WAT
0 GMT UTC WET Z
60 BST CET FWT MET MEWT
120 CEST EET FST MEST MESZ
180 EEST
420 WAST
480 CCT WADT
540 JST
600 EAST GST
660 EADT
720 IDLE NZST NZT
780 NZDT

# PostgreSQL 15, in any of its timezonesets
-660 SST
-600 HAST HST TAHT
-570 MART
-540 AKST GAMT HADT HDT
-480 AKDT PST
-420 MST PDT
-360 CST GALT MDT
-300 ACT CDT COT CST ECT EST PET
-240 ACST AMT AST BOT CDT EDT
-210 NFT NST
-180 ADT AMST BRA BRT CLST GFT PMST PYST ROTT UYT WGT
-150 NDT
-120 BRST FNT GST PMDT UYST WGST
-60 AZOT EGT FNST
0 AZOST EGST GMT UCT UT UTC WET Z ZULU
60 BST CET IST MET MEZ WAT WEST WETDST
120 BDST CAT CEST CETDST EET IST MEST MESZ METDST SAST WAST
180 AST EAT EEST EETDST FET IDT SYOT
210 IRT
240 GST MSD MUT RET SCT
270 AFT
300 MUST MVT PKT TFT TJT UZT
330 IST
345 NPT
360 ALMT BDT BTT KGST PKST QYZT UZST VOST XJT YEKST
390 CCT MMT
420 ALMST CXT ICT WAST WIB
480 AWST BNT BORT CCT CIT CST HKT HOVST MYT PHT PST WADT WITA WST
525 ACWST CWST
540 AWSST EIT JAYT JST KST PWT TLT ULAST WDT WIT
570 ACST CAST CST SAST SAT
600 AEST CHUT ChST DDUT EAST EST KDT LIGT MPT PGT TRUT YAPT
630 ACDT ACSST CADT LHST SADT
660 AEDT AESST BST MIST NCT PONT SBT SRET VUT
720 FJT GILT MHT NZST NZT TVT WAKT WFT
765 CHAST
780 FJST NZDT TOT WSST WST
825 CHADT
840 WSDT
