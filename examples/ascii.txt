// Printable ASCII keeps its own codes, so the kernel can print before it decodes any UTF-8.
0x20 U+0020..~
