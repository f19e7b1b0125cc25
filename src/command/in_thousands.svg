<svg xmlns="http://www.w3.org/2000/svg" width="810" height="609" viewBox="0 0 810 609" role="img" font-family="Helvetica, Arial, sans-serif" font-size="12" fill="#1d2733">
<title>Revenue bridge from a to b</title>
<rect width="810" height="609" fill="#fff"/>
<text x="28" y="44" font-size="22" font-weight="bold">Revenue rose by $4K (+0.4%)</text>
<text x="28" y="67" font-size="14" fill="#5b6673">Revenue bridge from a to b</text>
<g font-weight="bold"><text x="132" y="536" text-anchor="middle">a</text></g>
<rect x="182" y="88" width="100" height="475" fill="#f3f5f8"/>
<g font-weight="bold"><text x="232" y="536" text-anchor="middle">Price</text></g>
<g font-weight="bold"><text x="332" y="536" text-anchor="middle">Volume</text></g>
<rect x="382" y="88" width="100" height="475" fill="#f3f5f8"/>
<g font-weight="bold"><text x="432" y="536" text-anchor="middle">Mix</text></g>
<g font-weight="bold"><text x="532" y="536" text-anchor="middle">New products</text></g>
<rect x="582" y="88" width="100" height="475" fill="#f3f5f8"/>
<g font-weight="bold"><text x="632" y="536" text-anchor="middle">Discontinued</text></g>
<g font-weight="bold"><text x="732" y="536" text-anchor="middle">b</text></g>

<line x1="82" y1="424" x2="782" y2="424" stroke="#dde2e8" shape-rendering="crispEdges"/>
<text x="74" y="428" text-anchor="end" fill="#5b6673">$0.88M</text>
<line x1="82" y1="380" x2="782" y2="380" stroke="#dde2e8" shape-rendering="crispEdges"/>
<text x="74" y="384" text-anchor="end" fill="#5b6673">$0.90M</text>
<line x1="82" y1="336" x2="782" y2="336" stroke="#dde2e8" shape-rendering="crispEdges"/>
<text x="74" y="340" text-anchor="end" fill="#5b6673">$0.92M</text>
<line x1="82" y1="292" x2="782" y2="292" stroke="#dde2e8" shape-rendering="crispEdges"/>
<text x="74" y="296" text-anchor="end" fill="#5b6673">$0.94M</text>
<line x1="82" y1="248" x2="782" y2="248" stroke="#dde2e8" shape-rendering="crispEdges"/>
<text x="74" y="252" text-anchor="end" fill="#5b6673">$0.96M</text>
<line x1="82" y1="204" x2="782" y2="204" stroke="#dde2e8" shape-rendering="crispEdges"/>
<text x="74" y="208" text-anchor="end" fill="#5b6673">$0.98M</text>
<line x1="82" y1="160" x2="782" y2="160" stroke="#dde2e8" shape-rendering="crispEdges"/>
<text x="74" y="164" text-anchor="end" fill="#5b6673">$1.00M</text>
<line x1="82" y1="116" x2="782" y2="116" stroke="#dde2e8" shape-rendering="crispEdges"/>
<text x="74" y="120" text-anchor="end" fill="#5b6673">$1.02M</text>
<line x1="82" y1="476" x2="782" y2="476" stroke="#5b6673" shape-rendering="crispEdges"/>
<text x="74" y="480" text-anchor="end" fill="#5b6673">$0</text>

<line class="connector" x1="165" y1="160" x2="199" y2="160" stroke="#5b6673" shape-rendering="crispEdges"/>
<rect class="total" x="99" y="160" width="66" height="316" fill="#2f4562"><title>$1,000K</title></rect>
<text class="amount" x="132" y="153" text-anchor="middle" font-weight="bold" stroke="#fafbfc" stroke-width="4" stroke-linejoin="round" paint-order="stroke">$1,000K</text>
<text x="132" y="496" text-anchor="middle"></text>
<line class="connector" x1="265" y1="371" x2="299" y2="371" stroke="#5b6673" shape-rendering="crispEdges"/>
<rect class="fall" x="199" y="160" width="66" height="211" fill="#dd5f32"><title>−$96K</title></rect>
<text class="amount" x="232" y="153" text-anchor="middle" font-weight="bold" stroke="#fafbfc" stroke-width="4" stroke-linejoin="round" paint-order="stroke">−$96K</text>
<text x="232" y="496" text-anchor="middle"></text>
<line class="connector" x1="365" y1="151" x2="399" y2="151" stroke="#5b6673" shape-rendering="crispEdges"/>
<rect class="rise" x="299" y="151" width="66" height="220" fill="#13907f"><title>Like-for-like units +10.0% +$100K</title></rect>
<text class="amount" x="332" y="144" text-anchor="middle" font-weight="bold" stroke="#fafbfc" stroke-width="4" stroke-linejoin="round" paint-order="stroke">+$100K</text>
<text x="332" y="496" text-anchor="middle">Like-for-like</text><text x="332" y="511" text-anchor="middle">units +10.0%</text>
<line class="connector" x1="465" y1="151" x2="499" y2="151" stroke="#5b6673" shape-rendering="crispEdges"/>
<rect class="flat" x="399" y="149" width="66" height="2" fill="#8a94a0"><title>$0K</title></rect>
<text class="amount" x="432" y="142" text-anchor="middle" font-weight="bold" stroke="#fafbfc" stroke-width="4" stroke-linejoin="round" paint-order="stroke">$0K</text>
<text x="432" y="496" text-anchor="middle"></text>
<line class="connector" x1="565" y1="151" x2="599" y2="151" stroke="#5b6673" shape-rendering="crispEdges"/>
<rect class="flat" x="499" y="149" width="66" height="2" fill="#8a94a0"><title>$0K</title></rect>
<text class="amount" x="532" y="142" text-anchor="middle" font-weight="bold" stroke="#fafbfc" stroke-width="4" stroke-linejoin="round" paint-order="stroke">$0K</text>
<text x="532" y="496" text-anchor="middle"></text>
<line class="connector" x1="665" y1="151" x2="699" y2="151" stroke="#5b6673" shape-rendering="crispEdges"/>
<rect class="flat" x="599" y="149" width="66" height="2" fill="#8a94a0"><title>$0K</title></rect>
<text class="amount" x="632" y="142" text-anchor="middle" font-weight="bold" stroke="#fafbfc" stroke-width="4" stroke-linejoin="round" paint-order="stroke">$0K</text>
<text x="632" y="496" text-anchor="middle"></text>
<rect class="total" x="699" y="151" width="66" height="325" fill="#2f4562"><title>$1,004K</title></rect>
<text class="amount" x="732" y="144" text-anchor="middle" font-weight="bold" stroke="#fafbfc" stroke-width="4" stroke-linejoin="round" paint-order="stroke">$1,004K</text>
<text x="732" y="496" text-anchor="middle"></text>

<polygon class="cut" points="82,446 92,440 102,446 112,440 122,446 132,440 142,446 152,440 162,446 172,440 182,446 192,440 202,446 212,440 222,446 232,440 242,446 252,440 262,446 272,440 282,446 292,440 302,446 312,440 322,446 332,440 342,446 352,440 362,446 372,440 382,446 392,440 402,446 412,440 422,446 432,440 442,446 452,440 462,446 472,440 482,446 492,440 502,446 512,440 522,446 532,440 542,446 552,440 562,446 572,440 582,446 592,440 602,446 612,440 622,446 632,440 642,446 652,440 662,446 672,440 682,446 692,440 702,446 712,440 722,446 732,440 742,446 752,440 762,446 772,440 782,446 782,456 772,450 762,456 752,450 742,456 732,450 722,456 712,450 702,456 692,450 682,456 672,450 662,456 652,450 642,456 632,450 622,456 612,450 602,456 592,450 582,456 572,450 562,456 552,450 542,456 532,450 522,456 512,450 502,456 492,450 482,456 472,450 462,456 452,450 442,456 432,450 422,456 412,450 402,456 392,450 382,456 372,450 362,456 352,450 342,456 332,450 322,456 312,450 302,456 292,450 282,456 272,450 262,456 252,450 242,456 232,450 222,456 212,450 202,456 192,450 182,456 172,450 162,456 152,450 142,456 132,450 122,456 112,450 102,456 92,450 82,456" fill="#fff" stroke="#aab3be"/>
<text x="28" y="593" fill="#5b6673">The axis is cut between $0 and $0.88M. The totals are not to scale.</text>
</svg>
