@import "stet/look";
@import "./styles/page.css";
@import "./styles/panel.css";
@import "./styles/playroom.css";
@import "./styles/twins.css";
@import "./styles/mirror.css";
@import "./styles/finish.css";
@import "./styles/dialogs.css";
@import "./styles/builder.css";

@palette { color: #6d45c9; gray: warm }
