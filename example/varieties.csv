variety,seeds,reference
Sahel,2000,yes
Harmattan,2000,yes
Monsoon,900,yes
PI-001,132,
PI-002,65,
PI-003,285,
PI-004,193,
PI-005,74,
PI-006,46,
PI-007,56,
PI-008,59,
PI-009,278,
PI-010,171,
PI-011,125,
PI-012,373,
PI-013,340,
PI-014,386,
PI-015,162,
PI-016,56,
PI-017,223,
PI-018,74,
PI-019,52,
PI-020,221,
PI-021,244,
PI-022,75,
PI-023,222,
PI-024,201,
PI-025,51,
PI-026,262,
PI-027,89,
PI-028,290,
PI-029,44,
PI-030,229,
PI-031,386,
PI-032,76,
PI-033,166,
PI-034,372,
PI-035,53,
PI-036,108,
PI-037,156,
PI-038,331,
PI-039,55,
PI-040,289,
PI-041,52,
PI-042,68,
PI-043,54,
PI-044,67,
PI-045,98,
PI-046,55,
PI-047,213,
PI-048,43,
PI-049,286,
PI-050,64,
PI-051,164,
PI-052,295,
PI-053,217,
PI-054,223,
PI-055,282,
PI-056,48,
PI-057,321,
PI-058,16,
PI-059,86,
PI-060,47,
PI-061,75,
PI-062,249,
PI-063,73,
PI-064,384,
PI-065,75,
PI-066,120,
PI-067,40,
PI-068,358,
PI-069,53,
PI-070,71,
PI-071,267,
PI-072,67,
PI-073,234,
PI-074,365,
PI-075,170,
PI-076,212,
PI-077,82,
PI-078,59,
PI-079,327,
PI-080,346,
PI-081,58,
PI-082,107,
PI-083,319,
PI-084,393,
PI-085,280,
PI-086,78,
PI-087,67,
PI-088,170,
PI-089,259,
PI-090,127,
PI-091,248,
PI-092,91,
PI-093,348,
PI-094,173,
PI-095,71,
PI-096,193,
PI-097,59,
PI-098,193,
PI-099,355,
PI-100,284,
PI-101,240,
PI-102,381,
PI-103,314,
PI-104,394,
PI-105,64,
PI-106,314,
PI-107,62,
PI-108,193,
PI-109,70,
PI-110,55,
PI-111,283,
PI-112,360,
PI-113,41,
PI-114,185,
PI-115,45,
PI-116,168,
PI-117,146,
PI-118,266,
PI-119,159,
PI-120,158,
PI-121,339,
PI-122,211,
PI-123,355,
PI-124,61,
PI-125,222,
PI-126,41,
PI-127,50,
PI-128,54,
PI-129,352,
PI-130,168,
PI-131,29,
PI-132,291,
PI-133,210,
PI-134,324,
PI-135,122,
PI-136,99,
PI-137,73,
PI-138,335,
PI-139,74,
PI-140,252,
PI-141,139,
PI-142,72,
PI-143,79,
PI-144,324,
PI-145,49,
PI-146,278,
PI-147,78,
PI-148,112,
PI-149,366,
PI-150,186,
PI-151,189,
PI-152,221,
PI-153,66,
PI-154,56,
PI-155,214,
PI-156,147,
PI-157,45,
PI-158,190,
PI-159,71,
PI-160,69,
PI-161,45,
PI-162,231,
PI-163,118,
PI-164,172,
PI-165,97,
PI-166,248,
PI-167,50,
PI-168,109,
PI-169,56,
PI-170,325,
PI-171,333,
PI-172,63,
PI-173,172,
PI-174,231,
PI-175,399,
PI-176,266,
PI-177,194,
PI-178,51,
PI-179,140,
PI-180,60,
PI-181,59,
PI-182,396,
PI-183,308,
PI-184,95,
PI-185,188,
PI-186,58,
PI-187,162,
PI-188,172,
PI-189,250,
PI-190,91,
PI-191,150,
PI-192,173,
PI-193,302,
PI-194,60,
PI-195,358,
PI-196,251,
PI-197,358,
