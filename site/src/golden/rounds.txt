round 1, spring 0 | 70 cm sandwich 0:1 55:2 73:1
round 2, spring 80 | 25 cm sandwich 0:1 72:0 | 65 cm melba 0:1 89:2 93:3 96:2 113:1
round 3, spring 0 | 50 cm melba 0:2 46:1 | 105 cm rye 0:1 33:2 98:1
round 4, spring 120 | 35 cm sandwich 0:1 55:0 | 65 cm rye 0:1 90:0 | 110 cm doorstop 0:1 88:2 101:1
round 5, spring 0 | 70 cm sandwich 0:1 55:2 73:1 | 115 cm doorstop 0:1 65:2 106:1 | 135 cm melba 0:3 36:4 41:3 43:2 45:1 49:2 107:4 109:3 115:2 118:1
round 6, spring 100 | 35 cm sandwich 0:1 75:0 | 50 cm doorstop 0:1 97:0 | 65 cm rye 0:1 110:0 | 100 cm brioche 0:1 91:2 95:3 100:2 117:1
round 7, spring 0 | 50 cm melba 0:2 46:1 | 85 cm sandwich 0:2 85:1 | 105 cm brioche 0:2 90:3 95:2 100:1 | 130 cm doorstop 0:1 38:2 113:1
round 8, spring 120 | 30 cm brioche 0:1 46:0 | 50 cm rye 0:1 76:0 | 70 cm doorstop 0:1 97:0 | 110 cm sandwich 0:1 82:2 86:3 89:2 103:1 | 135 cm melba 0:1 81:2 87:3 88:5 89:4 90:2 91:3 93:4 94:5 96:4 104:3 113:2 118:1
round 9, spring 18 | 75 cm sandwich 0:1 18:2 59:1 | 115 cm doorstop 0:1 47:2 88:1 | 135 cm brioche 0:2 25:1 33:2 88:3 96:2 99:1 | 150 cm melba 0:3 26:4 32:3 33:2 35:1 39:2 95:3 97:4 98:3 99:4 102:3 104:2 106:1 110:0 111:1
round 10, spring 8 | 60 cm brioche 0:2 53:1 | 100 cm rye 0:1 35:2 87:1 | 135 cm melba 0:3 28:4 33:3 35:2 37:1 41:2 99:4 101:3 107:2 110:1
round 11, spring 100 | 25 cm sandwich 0:1 52:0 | 45 cm melba 0:1 55:2 67:1 88:0 | 85 cm brioche 0:1 85:2 89:3 91:2 109:1 | 100 cm rye 0:1 101:2 115:1
round 12, spring 49 | 95 cm melba 0:2 33:3 40:2 44:1 | 110 cm doorstop 0:1 25:2 54:1 | 130 cm brioche 0:2 54:3 62:2 66:1
round 13, spring 44 | 105 cm doorstop 0:1 42:2 56:1 | 120 cm brioche 0:2 54:3 61:2 65:1 | 140 cm melba 0:3 2:2 4:1 8:2 64:3 66:4 68:3 69:4 70:3 74:2 76:1 | 155 cm sandwich 0:2 71:3 77:2 80:1
round 14, spring 1 | 80 cm sandwich 0:1 18:2 80:1 | 95 cm brioche 0:2 82:3 87:2 91:1 | 110 cm doorstop 0:1 73:2 102:1
round 15, spring 35 | 70 cm sandwich 0:1 20:2 38:1 | 95 cm rye 0:1 20:2 57:1 | 120 cm doorstop 0:1 20:2 74:1 | 155 cm brioche 0:4 18:3 20:2 22:1 26:2 81:3 82:4 83:3 89:2 92:1
round 16, spring 35 | 75 cm sandwich 0:1 1:2 42:1 | 90 cm rye 0:1 33:2 54:1 | 145 cm doorstop 0:2 85:1
round 17, spring 49 | 85 cm sandwich 0:2 36:1 | 110 cm doorstop 0:1 25:2 54:1 | 140 cm rye 0:2 67:1 | 160 cm melba 0:4 1:5 2:4 6:3 7:2 9:1 13:2 69:4 75:3 77:2 79:1 82:0 85:1
round 18, spring 108 | 50 cm rye 0:1 88:0 | 85 cm melba 0:1 74:2 75:3 79:4 80:2 86:3 91:2 100:1 116:0 | 100 cm brioche 0:1 83:2 87:3 92:2 109:1
round 19, spring 16 | 105 cm doorstop 0:1 70:2 84:1 | 120 cm sandwich 0:2 83:3 85:2 91:1 | 145 cm rye 0:2 95:3 96:2 103:1 | 160 cm brioche 0:3 8:4 28:3 29:4 30:3 35:4 40:3 42:2 44:1 47:2 101:3 103:4 104:3 110:2 113:1
round 20, spring 35 | 85 cm sandwich 0:2 50:1 | 110 cm doorstop 0:1 39:2 68:1 | 125 cm rye 0:2 74:1
round 21, spring 51 | 105 cm doorstop 0:1 35:2 49:1 | 120 cm brioche 0:2 47:3 54:2 58:1 | 145 cm sandwich 0:2 59:3 65:2 69:1 | 160 cm melba 0:4 4:3 5:2 7:1 11:2 67:4 73:3 75:2 77:1 80:0 83:1
round 22, spring 115 | 55 cm sandwich 0:1 87:0 | 120 cm brioche 0:1 85:2 86:3 90:4 92:2 95:3 107:2 114:1 | 145 cm melba 0:4 2:3 5:2 7:1 10:0 13:1 93:2 95:3 96:4 97:5 99:4 100:3 105:4 116:3 118:2
round 23, spring 35 | 85 cm melba 0:2 39:3 46:2 50:1 | 115 cm doorstop 0:1 30:2 71:1 | 135 cm brioche 0:2 8:1 16:2 71:3 79:2 82:1 | 155 cm sandwich 0:2 80:3 86:2 89:1
round 24, spring 103 | 30 cm brioche 0:1 63:0 | 50 cm sandwich 0:1 93:0 | 85 cm rye 0:1 92:2 101:1
round 25, spring 112 | 25 cm rye 0:1 33:0 | 40 cm melba 0:1 35:2 47:1 69:0 | 70 cm brioche 0:1 63:2 83:1 102:0 | 115 cm doorstop 0:1 98:2 112:1
round 26, spring 95 | 30 cm sandwich 0:1 70:0 | 55 cm doorstop 0:1 107:0 | 100 cm rye 0:1 106:2 120:1
round 27, spring 92 | 25 cm melba 0:1 62:0 | 40 cm doorstop 0:1 90:0 | 55 cm rye 0:1 110:0 | 90 cm sandwich 0:1 101:2 118:1
round 28, spring 90 | 25 cm doorstop 0:1 52:0 | 40 cm sandwich 0:1 93:0 | 70 cm brioche 0:1 85:2 105:1
round 29, spring 105 | 35 cm sandwich 0:1 70:0 | 55 cm doorstop 0:1 97:0 | 100 cm brioche 0:1 86:2 90:3 95:2 112:1 | 115 cm rye 0:1 102:2 120:1
round 30, spring 11 | 55 cm brioche 0:2 45:1 | 105 cm sandwich 0:2 87:1 | 150 cm melba 0:3 33:4 39:3 40:2 42:1 46:2 102:3 104:4 105:3 106:4 109:3 111:2 113:1 117:0 118:1
round 31, spring 118 | 25 cm sandwich 0:1 34:0 | 40 cm melba 0:1 29:2 41:1 63:0 | 75 cm doorstop 0:1 101:0 | 115 cm brioche 0:1 80:2 82:3 86:4 87:2 90:3 98:2 111:1
round 32, spring 29 | 75 cm sandwich 0:1 7:2 48:1 | 90 cm rye 0:1 39:2 60:1 | 120 cm doorstop 0:1 26:2 80:1
round 33, spring 97 | 35 cm sandwich 0:1 78:0 | 55 cm doorstop 0:1 105:0 | 95 cm brioche 0:1 93:2 95:3 99:2 119:1 | 115 cm rye 0:2 7:1 110:2
round 34, spring 15 | 75 cm sandwich 0:1 21:2 62:1 | 115 cm doorstop 0:1 50:2 91:1 | 145 cm melba 0:3 26:4 32:3 34:2 36:1 40:2 96:4 98:3 100:4 102:3 105:2 107:1 110:0 113:1
round 35, spring 20 | 75 cm sandwich 0:1 16:2 57:1 | 90 cm rye 0:1 48:2 69:1 | 110 cm brioche 0:2 73:3 79:2 83:1 | 125 cm doorstop 0:1 27:2 91:1
round 36, spring 82 | 25 cm doorstop 0:1 60:0 | 45 cm melba 0:1 73:2 85:1 106:0 | 75 cm brioche 0:1 97:2 118:1
round 37, spring 35 | 105 cm doorstop 0:1 51:2 65:1 | 120 cm brioche 0:2 63:3 70:2 74:1 | 140 cm melba 0:3 4:4 9:3 11:2 13:1 17:2 73:3 75:4 77:3 78:4 79:3 83:2 85:1 | 155 cm sandwich 0:2 80:3 86:2 89:1
round 38, spring 107 | 40 cm rye 0:1 75:0 | 55 cm sandwich 0:1 95:0 | 90 cm brioche 0:1 79:2 84:3 88:2 103:1
round 39, spring 111 | 45 cm melba 0:1 44:2 56:1 77:0 | 80 cm sandwich 0:1 76:2 91:1 110:0 | 115 cm brioche 0:1 87:2 89:3 93:4 94:2 97:3 105:2 118:1 | 130 cm doorstop 0:2 2:1 103:2
round 40, spring 99 | 35 cm doorstop 0:1 73:0 | 55 cm rye 0:1 103:0 | 90 cm sandwich 0:1 94:2 111:1
round 41, spring 104 | 30 cm doorstop 0:1 54:0 | 70 cm brioche 0:1 71:2 91:1 110:0 | 125 cm sandwich 0:3 1:2 6:1 102:2 105:3 107:2 108:3 109:2 | 140 cm melba 0:2 4:3 6:4 8:3 9:4 10:3 14:2 16:1 102:2 104:5 105:3 106:4 108:5 109:6 110:4 111:3 114:4 120:3
round 42, spring 10 | 70 cm sandwich 0:1 45:2 63:1 | 145 cm doorstop 0:2 110:1 | 160 cm melba 0:3 39:4 40:5 41:4 45:3 46:2 48:1 52:2 108:4 114:3 116:2 118:1
round 43, spring 8 | 55 cm melba 0:2 45:1 | 100 cm rye 0:1 35:2 87:1 | 125 cm brioche 0:2 93:3 100:2 104:1 | 155 cm doorstop 0:2 116:1
round 44, spring 20 | 60 cm brioche 0:2 41:1 | 140 cm melba 0:3 19:4 24:3 26:2 28:1 32:2 88:3 90:4 92:3 93:4 94:3 98:2 100:1 | 155 cm doorstop 0:2 104:1
round 45, spring 1 | 75 cm brioche 0:2 75:1 | 90 cm rye 0:1 67:2 88:1 | 130 cm sandwich 0:2 103:3 107:2 112:1 | 155 cm melba 0:3 46:5 47:4 51:3 52:2 55:1 59:2 113:3 115:4 116:5 117:3 118:4
round 46, spring 0 | 85 cm sandwich 0:2 85:1 | 110 cm doorstop 0:1 74:2 103:1 | 125 cm rye 0:2 109:1
round 47, spring 113 | 50 cm rye 0:1 83:0 | 70 cm melba 0:1 59:2 64:3 66:2 83:1 100:0 | 125 cm brioche 0:1 90:2 92:4 95:3 96:5 97:3 103:4 108:3 109:2 119:1 | 150 cm doorstop 0:2 9:1 108:2
round 48, spring 32 | 75 cm brioche 0:2 44:1 | 95 cm sandwich 0:2 60:1 | 115 cm doorstop 0:1 33:2 74:1
round 49, spring 6 | 75 cm sandwich 0:1 30:2 71:1 | 90 cm rye 0:1 62:2 83:1 | 145 cm melba 0:3 35:4 41:3 43:2 45:1 49:2 105:4 107:3 109:4 111:3 114:2 116:1 119:0 | 160 cm doorstop 0:2 120:1
round 50, spring 22 | 75 cm sandwich 0:1 14:2 55:1 | 90 cm rye 0:1 46:2 67:1 | 150 cm doorstop 0:2 100:1
round 51, spring 16 | 65 cm melba 0:2 49:1 | 95 cm rye 0:1 39:2 76:1 | 125 cm doorstop 0:1 31:2 95:1 | 155 cm sandwich 0:2 99:3 105:2 108:1
round 52, spring 37 | 85 cm brioche 0:2 48:1 | 110 cm doorstop 0:1 37:2 66:1 | 155 cm rye 0:2 78:3 81:2 86:1
round 53, spring 41 | 75 cm sandwich 0:2 36:1 | 90 cm rye 0:1 27:2 48:1 | 115 cm melba 0:2 54:3 63:2 66:1 | 155 cm brioche 0:4 12:3 14:2 16:1 20:2 75:3 76:4 77:3 83:2 86:1
round 54, spring 85 | 25 cm sandwich 0:1 67:0 | 60 cm melba 0:1 81:2 103:1 117:0 | 75 cm brioche 0:1 94:2 115:1
round 55, spring 2 | 50 cm melba 0:2 44:1 | 85 cm brioche 0:2 83:1 | 130 cm doorstop 0:1 36:2 111:1 | 150 cm sandwich 0:2 111:3 116:2 120:1
round 56, spring 28 | 105 cm doorstop 0:1 58:2 72:1 | 120 cm brioche 0:2 70:3 77:2 81:1 | 160 cm sandwich 0:2 89:3 95:2 98:1
round 57, spring 54 | 95 cm melba 0:2 28:3 35:2 39:1 | 110 cm doorstop 0:1 20:2 49:1 | 135 cm sandwich 0:2 51:3 57:2 61:1 | 160 cm brioche 0:4 2:3 4:2 6:1 9:2 63:3 65:4 66:3 72:2 75:1
round 58, spring 27 | 65 cm melba 0:2 38:1 | 95 cm rye 0:1 28:2 65:1 | 125 cm brioche 0:2 74:3 81:2 85:1
round 59, spring 39 | 95 cm melba 0:2 43:3 50:2 54:1 | 110 cm doorstop 0:1 35:2 64:1 | 145 cm brioche 0:2 7:3 11:2 14:1 17:2 71:3 74:4 75:3 80:2 83:1 | 160 cm sandwich 0:2 78:3 84:2 87:1
round 60, spring 0 | 45 cm melba 0:2 39:1 | 110 cm rye 0:1 21:2 22:1 23:2 101:1 | 135 cm doorstop 0:1 29:2 115:1
round 61, spring 6 | 75 cm brioche 0:2 70:1 | 90 cm rye 0:1 62:2 83:1 | 130 cm doorstop 0:1 32:2 107:1 | 160 cm sandwich 0:2 111:3 117:2 120:1
round 62, spring 51 | 95 cm brioche 0:2 32:3 37:2 41:1 | 110 cm doorstop 0:1 23:2 52:1 | 150 cm melba 0:2 2:1 6:2 62:3 64:4 65:3 66:4 69:3 71:2 73:1 77:0 78:1
round 63, spring 46 | 80 cm sandwich 0:2 35:1 | 110 cm doorstop 0:1 28:2 57:1 | 125 cm brioche 0:2 55:3 62:2 66:1 | 150 cm melba 0:4 4:3 5:2 7:1 11:2 67:3 69:4 70:3 71:4 74:3 76:2 78:1 82:0 83:1
round 64, spring 10 | 85 cm melba 0:2 64:3 71:2 75:1 | 100 cm rye 0:1 33:2 85:1 | 115 cm doorstop 0:1 55:2 96:1
round 65, spring 34 | 105 cm doorstop 0:1 52:2 66:1 | 120 cm brioche 0:2 64:3 71:2 75:1 | 135 cm sandwich 0:2 71:3 77:2 81:1 | 150 cm melba 0:3 10:4 16:3 17:2 19:1 23:2 79:3 81:4 82:3 83:4 86:3 88:2 90:1 94:0 95:1
round 66, spring 85 | 35 cm sandwich 0:1 90:0 | 60 cm melba 0:1 81:2 103:1 117:0 | 75 cm brioche 0:1 94:2 115:1
round 67, spring 0 | 85 cm melba 0:2 74:3 81:2 85:1 | 100 cm sandwich 0:2 95:1 | 115 cm doorstop 0:1 65:2 106:1 | 150 cm brioche 0:2 9:1 24:2 35:3 43:4 44:3 45:4 50:3 53:2 55:1 59:2 113:3 115:4 116:3
round 68, spring 31 | 75 cm brioche 0:2 45:1 | 115 cm doorstop 0:1 34:2 75:1 | 155 cm sandwich 0:2 84:3 90:2 93:1
round 69, spring 14 | 75 cm melba 0:2 52:3 56:2 62:1 | 95 cm sandwich 0:2 78:1 | 120 cm doorstop 0:1 41:2 95:1 | 145 cm brioche 0:2 6:1 19:2 20:1 21:2 32:3 36:2 39:1 42:2 96:3 99:4 100:3 105:2 108:1
round 70, spring 1 | 70 cm sandwich 0:1 54:2 72:1 | 110 cm melba 0:2 1:1 15:2 16:1 17:2 29:1 32:2 91:3 99:2 103:1 | 160 cm brioche 0:1 5:2 15:3 23:4 43:3 44:4 45:3 50:4 55:3 57:2 59:1 62:2 116:3 118:4 119:3
round 71, spring 8 | 55 cm brioche 0:2 1:1 2:2 48:1 | 85 cm sandwich 0:2 77:1 | 115 cm rye 0:1 1:2 2:1 3:2 96:1 | 130 cm melba 0:3 26:4 30:3 33:2 35:1 39:2 95:3 105:2 107:1
round 72, spring 14 | 55 cm brioche 0:2 42:1 | 85 cm sandwich 0:2 71:1 | 135 cm melba 0:3 22:4 27:3 29:2 31:1 35:2 93:4 95:3 101:2 104:1
round 73, spring 10 | 105 cm doorstop 0:1 76:2 90:1 | 120 cm brioche 0:2 88:3 95:2 99:1 | 135 cm melba 0:3 26:4 31:3 33:2 35:1 39:2 97:4 99:3 105:2 108:1 | 155 cm rye 0:2 105:3 108:2 113:1
round 74, spring 120 | 45 cm sandwich 0:1 70:0 | 100 cm melba 0:1 68:2 72:3 75:5 76:2 77:3 81:4 88:3 90:2 98:1 113:0 | 120 cm rye 0:1 89:2 108:1
round 75, spring 21 | 55 cm brioche 0:2 35:1 | 80 cm sandwich 0:2 60:1 | 125 cm doorstop 0:1 26:2 90:1 | 160 cm rye 0:2 96:3 99:2 104:1
round 76, spring 70 | 105 cm doorstop 0:1 16:2 30:1 | 120 cm brioche 0:2 28:3 35:2 39:1 | 140 cm sandwich 0:2 38:3 43:2 47:1
round 77, spring 0 | 50 cm melba 0:2 46:1 | 110 cm sandwich 0:2 102:1 | 130 cm doorstop 0:1 38:2 113:1 | 145 cm brioche 0:2 20:1 33:2 34:1 35:2 46:3 50:2 53:1 56:2 110:3 113:4 114:3 119:2
round 78, spring 110 | 65 cm sandwich 0:1 71:2 78:1 99:0 | 125 cm rye 0:1 101:2 | 140 cm melba 0:4 2:3 3:4 4:3 8:2 10:1 96:2 98:5 99:3 100:4 102:5 103:6 104:4 105:3 108:4 114:3
round 79, spring 8 | 65 cm melba 0:2 57:1 | 100 cm brioche 0:2 78:3 84:2 88:1 | 120 cm doorstop 0:1 47:2 101:1 | 155 cm rye 0:2 107:3 110:2 115:1
round 80, spring 32 | 105 cm doorstop 0:1 54:2 68:1 | 120 cm brioche 0:2 66:3 73:2 77:1 | 140 cm melba 0:3 7:4 12:3 14:2 16:1 20:2 76:3 78:4 80:3 81:4 82:3 86:2 88:1
round 81, spring 21 | 65 cm brioche 0:2 46:1 | 90 cm sandwich 0:2 67:1 | 105 cm rye 0:1 12:2 77:1 | 155 cm melba 0:3 26:5 27:4 31:3 32:2 35:1 39:2 93:3 95:4 96:5 97:3 98:4 101:3 103:2 105:1 107:0 110:1
round 82, spring 120 | 35 cm doorstop 0:1 52:0 | 120 cm rye 0:1 89:2 108:1 | 135 cm sandwich 0:1 89:2 93:3 97:2 116:1
round 83, spring 28 | 75 cm sandwich 0:1 8:2 49:1 | 90 cm rye 0:1 40:2 61:1 | 110 cm brioche 0:2 65:3 71:2 75:1 | 155 cm doorstop 0:2 96:1
round 84, spring 16 | 95 cm brioche 0:2 67:3 72:2 76:1 | 110 cm doorstop 0:1 58:2 87:1 | 135 cm melba 0:3 20:4 25:3 27:2 29:1 33:2 91:4 93:3 99:2 102:1
round 85, spring 20 | 105 cm doorstop 0:1 66:2 80:1 | 120 cm brioche 0:2 78:3 85:2 89:1 | 140 cm sandwich 0:2 88:3 93:2 97:1 | 160 cm melba 0:3 29:4 30:5 31:4 35:3 36:2 38:1 42:2 98:4 104:3 106:2 108:1 111:0 114:1
round 86, spring 25 | 70 cm sandwich 0:1 30:2 48:1 | 100 cm melba 0:2 61:3 68:2 72:1 | 115 cm doorstop 0:1 40:2 81:1
round 87, spring 20 | 85 cm brioche 0:2 65:1 | 110 cm doorstop 0:1 54:2 83:1 | 130 cm melba 0:3 14:4 18:3 21:2 23:1 27:2 83:3 93:2 95:1 | 145 cm rye 0:2 91:3 92:2 99:1
round 88, spring 111 | 45 cm rye 0:1 79:0 | 125 cm sandwich 0:1 95:2 98:3 100:2 101:3 102:2 120:1 | 145 cm melba 0:4 2:3 4:4 6:3 9:2 11:1 14:0 17:1 97:2 99:3 100:4 101:5 103:4 104:3 109:4 120:3
round 89, spring 20 | 85 cm melba 0:2 54:3 61:2 65:1 | 100 cm brioche 0:2 66:3 72:2 76:1 | 115 cm doorstop 0:1 45:2 86:1 | 140 cm sandwich 0:2 88:3 93:2 97:1
round 90, spring 70 | 35 cm rye 0:1 103:0 | 60 cm melba 0:1 96:2 118:1 | 75 cm brioche 0:2 6:1 109:2
round 91, spring 116 | 55 cm sandwich 0:1 86:0 | 115 cm doorstop 0:1 94:2 108:1 | 130 cm rye 0:1 97:2 116:1 | 155 cm brioche 0:3 1:4 2:3 8:2 11:1 96:2 100:4 102:2 104:3 106:6 107:4 108:3 120:2
round 92, spring 94 | 40 cm sandwich 0:1 89:0 | 55 cm melba 0:1 68:2 88:1 106:0 | 90 cm rye 0:1 103:2 115:1
round 93, spring 2 | 75 cm sandwich 0:1 34:2 75:1 | 90 cm rye 0:1 66:2 87:1 | 120 cm melba 0:3 6:4 30:3 32:2 35:1 38:2 97:4 98:3 105:2 108:1 | 140 cm doorstop 0:1 17:2 116:1
round 94, spring 109 | 25 cm melba 0:1 45:0 | 115 cm doorstop 0:1 101:2 115:1 | 135 cm rye 0:2 5:1 104:2 110:3 111:2
round 95, spring 2 | 85 cm brioche 0:2 83:1 | 110 cm doorstop 0:1 72:2 101:1 | 125 cm melba 0:4 14:3 15:4 16:3 29:4 34:3 35:2 38:1 42:2 98:3 101:4 102:3 108:2 111:1 | 140 cm rye 0:2 114:1
round 96, spring 83 | 25 cm brioche 0:1 72:0 | 40 cm rye 0:1 99:0 | 70 cm sandwich 0:1 100:2 110:1
round 97, spring 49 | 75 cm brioche 0:2 27:1 | 90 cm rye 0:1 19:2 40:1 | 125 cm sandwich 0:2 53:3 56:2 61:1 | 150 cm melba 0:4 1:3 2:2 4:1 8:2 64:3 66:4 67:3 68:4 71:3 73:2 75:1 79:0 80:1
round 98, spring 2 | 75 cm sandwich 0:1 34:2 75:1 | 90 cm rye 0:1 66:2 87:1 | 135 cm brioche 0:2 41:1 49:2 104:3 112:2 115:1
round 99, spring 20 | 105 cm doorstop 0:1 66:2 80:1 | 120 cm sandwich 0:2 79:3 81:2 87:1 | 135 cm melba 0:3 16:4 21:3 23:2 25:1 29:2 87:4 89:3 95:2 98:1 | 160 cm brioche 0:3 4:4 24:3 25:4 26:3 31:4 36:3 38:2 40:1 43:2 97:3 99:4 100:3 106:2 109:1
round 100, spring 18 | 75 cm brioche 0:2 58:1 | 115 cm doorstop 0:1 47:2 88:1 | 160 cm sandwich 0:2 99:3 105:2 108:1
