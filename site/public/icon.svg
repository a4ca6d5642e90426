<svg xmlns="http://www.w3.org/2000/svg" viewBox="84 84 128 128">
  <rect x="84" y="84" width="128" height="128" rx="26" fill="#fbd9a8"/>
  <path fill="#3f444b" d="M160 139L210 150L160 158Z"/>
  <path fill="#fff8ea" d="M108 150C108 128 122 118 138 118S167 130 167 150C167 170 166 190 174 212H112Z"/>
  <path fill="#22262c" d="M108 140H122C116 152 120 162 132 164C146 164 156 156 166 154L165 162C150 164 144 180 148 212H100C102 176 106 156 108 140Z"/>
  <path fill="#d93d2f" d="M165 138C158 112 124 102 90 112C98 117 102 122 103 126L92 130C102 133 106 139 107 148C120 130 144 126 165 138Z"/>
  <circle cx="147" cy="143" r="5" fill="#15171a"/>
</svg>
