@import "stet/look";
@import "./styles/frame.css";
@import "./styles/board.css";
@import "./styles/timeline.css";
@import "./styles/forms.css";
@import "./styles/tally.css";
@import "./styles/print.css";

@palette { color: #2c6a45; gray: warm }

:root {
  --font-heading: "Iowan Old Style", Charter, Georgia, serif;
  --paper: light-dark(#f6f3ea, #161814);
  --sheet: light-dark(#fffefb, #22251f);
  --bush: #1d3b2b;
  --agrees: light-dark(#22663c, #84d3a0);
  --differs: light-dark(#a2400f, #f6a877);
}

/* Each class has one color, wherever it's shown. */
.of-calves { --tint: light-dark(#c98a12, #e5b04a); --animal: 2.4rem }
.of-yearlings { --tint: light-dark(#739a2e, #a0c45e); --animal: 3rem }
.of-heifers { --tint: light-dark(#23908a, #56bdb6); --animal: 3.5rem }
.of-cows { --tint: light-dark(#47699e, #86a6d9); --animal: 4rem }
.of-bulls { --tint: light-dark(#a94d38, #df8a75); --animal: 4.4rem }
