@import "stet/look";
@import "./styles/page.css";
@import "./styles/calendar.css";
@import "./styles/bars.css";
@import "./styles/breakdown.css";
@import "./styles/accounts.css";
@import "./styles/forms.css";

@palette { color: #b4532a; gray: warm; buttons: ink }
