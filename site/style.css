@import "stet/look";

@palette { color: #e8a450 }

.poster {
  display: block;
  width: 800px;
  background: rgb(35 42 46);
  fill: none;
  stroke-linecap: round;
  stroke-linejoin: round;
}
