<svg xmlns="http://www.w3.org/2000/svg" width="1303" height="642" viewBox="0 0 1303 642" role="img" font-family="Helvetica, Arial, sans-serif" font-size="12" fill="#1d2733">
<title>Revenue bridge from 2025 to 2026</title>
<rect width="1303" height="642" fill="#fff"/>
<text x="28" y="44" font-size="22" font-weight="bold">Revenue rose by $397,369.50 (+8.8%)</text>
<text x="28" y="67" font-size="14" fill="#5b6673">Revenue bridge from 2025 to 2026</text>
<g font-weight="bold"><text x="125" y="551" text-anchor="middle">2025</text></g>
<rect x="175" y="88" width="200" height="490" fill="#f3f5f8"/>
<g font-weight="bold"><text x="275" y="551" text-anchor="middle">Price</text><text x="275" y="566" text-anchor="middle">+$81,591.00</text></g>
<g font-weight="bold"><text x="475" y="551" text-anchor="middle">Volume</text><text x="475" y="566" text-anchor="middle">+$136,922.14</text></g>
<rect x="575" y="88" width="200" height="490" fill="#f3f5f8"/>
<g font-weight="bold"><text x="675" y="551" text-anchor="middle">Mix</text><text x="675" y="566" text-anchor="middle">+$78,577.86</text></g>
<g font-weight="bold"><text x="875" y="551" text-anchor="middle">New products</text><text x="875" y="566" text-anchor="middle">+$253,088.50</text></g>
<rect x="975" y="88" width="200" height="490" fill="#f3f5f8"/>
<g font-weight="bold"><text x="1075" y="551" text-anchor="middle">Discontinued</text><text x="1075" y="566" text-anchor="middle">−$152,810.00</text></g>
<g font-weight="bold"><text x="1225" y="551" text-anchor="middle">2026</text></g>

<line x1="75" y1="424" x2="1275" y2="424" stroke="#dde2e8" shape-rendering="crispEdges"/>
<text x="67" y="428" text-anchor="end" fill="#5b6673">$4.4M</text>
<line x1="75" y1="347" x2="1275" y2="347" stroke="#dde2e8" shape-rendering="crispEdges"/>
<text x="67" y="351" text-anchor="end" fill="#5b6673">$4.6M</text>
<line x1="75" y1="270" x2="1275" y2="270" stroke="#dde2e8" shape-rendering="crispEdges"/>
<text x="67" y="274" text-anchor="end" fill="#5b6673">$4.8M</text>
<line x1="75" y1="193" x2="1275" y2="193" stroke="#dde2e8" shape-rendering="crispEdges"/>
<text x="67" y="197" text-anchor="end" fill="#5b6673">$5.0M</text>
<line x1="75" y1="116" x2="1275" y2="116" stroke="#dde2e8" shape-rendering="crispEdges"/>
<text x="67" y="120" text-anchor="end" fill="#5b6673">$5.2M</text>
<line x1="75" y1="476" x2="1275" y2="476" stroke="#5b6673" shape-rendering="crispEdges"/>
<text x="67" y="480" text-anchor="end" fill="#5b6673">$0</text>

<line class="connector" x1="158" y1="380" x2="192" y2="380" stroke="#5b6673" shape-rendering="crispEdges"/>
<rect class="total" x="92" y="380" width="66" height="96" fill="#2f4562"><title>$4,513,450.00</title></rect>
<text class="amount" x="125" y="373" text-anchor="middle" font-weight="bold" stroke="#fafbfc" stroke-width="4" stroke-linejoin="round" paint-order="stroke">$4,513,450.00</text>
<text x="125" y="496" text-anchor="middle"></text>
<line class="connector" x1="258" y1="352" x2="292" y2="352" stroke="#5b6673" shape-rendering="crispEdges"/>
<rect class="rise" x="192" y="352" width="66" height="28" fill="#13907f"><title>Coffee +$72,445.00</title></rect>
<text class="amount" x="225" y="345" text-anchor="middle" font-weight="bold" stroke="#fafbfc" stroke-width="4" stroke-linejoin="round" paint-order="stroke">+$72,445.00</text>
<text x="225" y="496" text-anchor="middle">Coffee</text>
<line class="connector" x1="358" y1="348" x2="392" y2="348" stroke="#5b6673" shape-rendering="crispEdges"/>
<rect class="rise" x="292" y="348" width="66" height="4" fill="#13907f"><title>Other drinks +$9,146.00</title></rect>
<text class="amount" x="325" y="341" text-anchor="middle" font-weight="bold" stroke="#fafbfc" stroke-width="4" stroke-linejoin="round" paint-order="stroke">+$9,146.00</text>
<text x="325" y="496" text-anchor="middle">Other drinks</text>
<line class="connector" x1="458" y1="298" x2="492" y2="298" stroke="#5b6673" shape-rendering="crispEdges"/>
<rect class="rise" x="392" y="298" width="66" height="50" fill="#13907f"><title>Coffee Like-for-like units +3.3% +$130,372.61</title></rect>
<text class="amount" x="425" y="291" text-anchor="middle" font-weight="bold" stroke="#fafbfc" stroke-width="4" stroke-linejoin="round" paint-order="stroke">+$130,372.61</text>
<text x="425" y="496" text-anchor="middle">Coffee</text><text x="425" y="511" text-anchor="middle">Like-for-like</text><text x="425" y="526" text-anchor="middle">units +3.3%</text>
<line class="connector" x1="558" y1="296" x2="592" y2="296" stroke="#5b6673" shape-rendering="crispEdges"/>
<rect class="rise" x="492" y="296" width="66" height="2" fill="#13907f"><title>Other drinks Like-for-like units +1.4% +$6,549.53</title></rect>
<text class="amount" x="525" y="289" text-anchor="middle" font-weight="bold" stroke="#fafbfc" stroke-width="4" stroke-linejoin="round" paint-order="stroke">+$6,549.53</text>
<text x="525" y="496" text-anchor="middle">Other drinks</text><text x="525" y="511" text-anchor="middle">Like-for-like</text><text x="525" y="526" text-anchor="middle">units +1.4%</text>
<line class="connector" x1="658" y1="266" x2="692" y2="266" stroke="#5b6673" shape-rendering="crispEdges"/>
<rect class="rise" x="592" y="266" width="66" height="30" fill="#13907f"><title>Coffee +$77,762.39</title></rect>
<text class="amount" x="625" y="259" text-anchor="middle" font-weight="bold" stroke="#fafbfc" stroke-width="4" stroke-linejoin="round" paint-order="stroke">+$77,762.39</text>
<text x="625" y="496" text-anchor="middle">Coffee</text>
<line class="connector" x1="758" y1="265" x2="792" y2="265" stroke="#5b6673" shape-rendering="crispEdges"/>
<rect class="rise" x="692" y="264" width="66" height="2" fill="#13907f"><title>Other drinks +$815.47</title></rect>
<text class="amount" x="725" y="257" text-anchor="middle" font-weight="bold" stroke="#fafbfc" stroke-width="4" stroke-linejoin="round" paint-order="stroke">+$815.47</text>
<text x="725" y="496" text-anchor="middle">Other drinks</text>
<line class="connector" x1="858" y1="192" x2="892" y2="192" stroke="#5b6673" shape-rendering="crispEdges"/>
<rect class="rise" x="792" y="192" width="66" height="73" fill="#13907f"><title>Coffee +$190,460.00</title></rect>
<text class="amount" x="825" y="185" text-anchor="middle" font-weight="bold" stroke="#fafbfc" stroke-width="4" stroke-linejoin="round" paint-order="stroke">+$190,460.00</text>
<text x="825" y="496" text-anchor="middle">Coffee</text>
<line class="connector" x1="958" y1="168" x2="992" y2="168" stroke="#5b6673" shape-rendering="crispEdges"/>
<rect class="rise" x="892" y="168" width="66" height="24" fill="#13907f"><title>Other drinks +$62,628.50</title></rect>
<text class="amount" x="925" y="161" text-anchor="middle" font-weight="bold" stroke="#fafbfc" stroke-width="4" stroke-linejoin="round" paint-order="stroke">+$62,628.50</text>
<text x="925" y="496" text-anchor="middle">Other drinks</text>
<line class="connector" x1="1058" y1="213" x2="1092" y2="213" stroke="#5b6673" shape-rendering="crispEdges"/>
<rect class="fall" x="992" y="168" width="66" height="45" fill="#dd5f32"><title>Coffee −$117,810.00</title></rect>
<text class="amount" x="1025" y="161" text-anchor="middle" font-weight="bold" stroke="#fafbfc" stroke-width="4" stroke-linejoin="round" paint-order="stroke">−$117,810.00</text>
<text x="1025" y="496" text-anchor="middle">Coffee</text>
<line class="connector" x1="1158" y1="227" x2="1192" y2="227" stroke="#5b6673" shape-rendering="crispEdges"/>
<rect class="fall" x="1092" y="213" width="66" height="14" fill="#dd5f32"><title>Supplies −$35,000.00</title></rect>
<text class="amount" x="1125" y="206" text-anchor="middle" font-weight="bold" stroke="#fafbfc" stroke-width="4" stroke-linejoin="round" paint-order="stroke">−$35,000.00</text>
<text x="1125" y="496" text-anchor="middle">Supplies</text>
<rect class="total" x="1192" y="227" width="66" height="249" fill="#2f4562"><title>$4,910,819.50</title></rect>
<text class="amount" x="1225" y="220" text-anchor="middle" font-weight="bold" stroke="#fafbfc" stroke-width="4" stroke-linejoin="round" paint-order="stroke">$4,910,819.50</text>
<text x="1225" y="496" text-anchor="middle"></text>

<polygon class="cut" points="75,446 85,440 95,446 105,440 115,446 125,440 135,446 145,440 155,446 165,440 175,446 185,440 195,446 205,440 215,446 225,440 235,446 245,440 255,446 265,440 275,446 285,440 295,446 305,440 315,446 325,440 335,446 345,440 355,446 365,440 375,446 385,440 395,446 405,440 415,446 425,440 435,446 445,440 455,446 465,440 475,446 485,440 495,446 505,440 515,446 525,440 535,446 545,440 555,446 565,440 575,446 585,440 595,446 605,440 615,446 625,440 635,446 645,440 655,446 665,440 675,446 685,440 695,446 705,440 715,446 725,440 735,446 745,440 755,446 765,440 775,446 785,440 795,446 805,440 815,446 825,440 835,446 845,440 855,446 865,440 875,446 885,440 895,446 905,440 915,446 925,440 935,446 945,440 955,446 965,440 975,446 985,440 995,446 1005,440 1015,446 1025,440 1035,446 1045,440 1055,446 1065,440 1075,446 1085,440 1095,446 1105,440 1115,446 1125,440 1135,446 1145,440 1155,446 1165,440 1175,446 1185,440 1195,446 1205,440 1215,446 1225,440 1235,446 1245,440 1255,446 1265,440 1275,446 1275,456 1265,450 1255,456 1245,450 1235,456 1225,450 1215,456 1205,450 1195,456 1185,450 1175,456 1165,450 1155,456 1145,450 1135,456 1125,450 1115,456 1105,450 1095,456 1085,450 1075,456 1065,450 1055,456 1045,450 1035,456 1025,450 1015,456 1005,450 995,456 985,450 975,456 965,450 955,456 945,450 935,456 925,450 915,456 905,450 895,456 885,450 875,456 865,450 855,456 845,450 835,456 825,450 815,456 805,450 795,456 785,450 775,456 765,450 755,456 745,450 735,456 725,450 715,456 705,450 695,456 685,450 675,456 665,450 655,456 645,450 635,456 625,450 615,456 605,450 595,456 585,450 575,456 565,450 555,456 545,450 535,456 525,450 515,456 505,450 495,456 485,450 475,456 465,450 455,456 445,450 435,456 425,450 415,456 405,450 395,456 385,450 375,456 365,450 355,456 345,450 335,456 325,450 315,456 305,450 295,456 285,450 275,456 265,450 255,456 245,450 235,456 225,450 215,456 205,450 195,456 185,450 175,456 165,450 155,456 145,450 135,456 125,450 115,456 105,450 95,456 85,450 75,456" fill="#fff" stroke="#aab3be"/>
<text x="28" y="608" fill="#5b6673">The axis is cut between $0 and $4.4M. The totals are not to scale.</text>
<text x="28" y="626" fill="#5b6673">Volume and mix are measured within each category.</text>
</svg>
