@import "stet/look";
@import "./styles/playroom.css";

@palette { color: #6d45c9; gray: warm }
