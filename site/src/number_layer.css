.numbers { fill: #f4f1ff; }
.numbers .typed, .numbers .metal { fill: #10131f; font-weight: 700; }
.numbers .metal { font-weight: 500; }
.numbers .undetermined { fill: #8b91a7; }
